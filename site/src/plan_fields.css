.pattern { display: grid; grid-template-columns: minmax(0, 1fr); gap: 0.5rem; --code-min-height: 14rem; --code-max-height: 22rem }

.yarns { display: grid; grid-template-columns: repeat(auto-fill, minmax(13rem, 1fr)); gap: 0.5rem 1.25rem; width: 100% }
.yarn { display: grid; grid-template-columns: auto 2.75rem 1fr; gap: 0.5rem; align-items: center }
.yarn input { width: 100%; min-width: 0 }
