.period, .period form { display: flex; flex-wrap: wrap; align-items: end; gap: 0.75rem }
.period { justify-content: space-between }
.period form button { align-self: end }

.weaver { gap: 0.25rem; margin-top: 1.5rem }
.weaver h2 { overflow-wrap: anywhere }
.weaver h2 small { display: inline; font-weight: normal }
.in-all { font-weight: 600 }
