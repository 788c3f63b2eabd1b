.runs {
  display: grid;
  grid-template-columns: repeat(auto-fill, minmax(min(13rem, 45%), 1fr));
  gap: 0.75rem;
  margin: 0;
  padding: 0;
  list-style: none;
}

/* Room for the bar at the top, and for the one that a designer's phone has at the bottom. */
.runs > li { scroll-margin-block: 4rem }

.run {
  --swatch-size: clamp(2.25rem, 7vw, 3.5rem);
  display: grid;
  grid-template-columns: auto 1fr;
  align-content: center;
  align-items: center;
  gap: 0 0.75rem;
  width: 100%;
  height: 100%;
  padding: clamp(0.6rem, 2vw, 1rem);
  border: 1px solid var(--border);
  border-radius: var(--radius);
  background: var(--card);
  text-align: start;
  white-space: normal;
}

.run > :global(.swatch) { grid-row: span 2 }
.words { font-size: clamp(1.1rem, 3vw, 1.4rem); line-height: 1.15; overflow-wrap: anywhere }
.words b { font-size: 1.7em }
.run small { color: var(--muted-foreground) }
.run[aria-current] { border-color: var(--primary); box-shadow: 0 0 0 3px var(--primary) }
.run:disabled { opacity: 1 }
.run.tied { border-style: dashed; background: none; opacity: 0.55 }
