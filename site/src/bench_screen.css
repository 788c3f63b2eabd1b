.bench { gap: 1.5rem }
header { scroll-margin-top: 5rem }
h1 { font-size: clamp(2rem, 6vw, 2.75rem) }
h1 small { display: inline; color: var(--muted-foreground); font-size: 0.55em; font-weight: normal }
.alert { font-size: 1.1rem }

.finish { width: 100%; height: auto; min-height: 4.5rem; font-size: 1.4rem; white-space: normal; touch-action: manipulation }
.finish:not(.primary) { opacity: 1 }
.partner { justify-content: center; min-height: 2.5rem; font-size: 1.05rem }
