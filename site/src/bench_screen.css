h1 { font-size: clamp(2rem, 6vw, 2.75rem) }
h1 small { color: var(--muted-foreground); font-size: 0.55em; font-weight: normal }
.alert { font-size: 1.1rem }

/* A weaver needs her row in its true colors. */
figure { --chart-height: 22rem; --current-row-fade: 0 }

.finish { width: 100%; height: auto; min-height: 4.5rem; font-size: 1.4rem; white-space: normal; touch-action: manipulation }
.partner { justify-content: center; min-height: 2.5rem; font-size: 1.05rem }
