.tiles {
  display: grid;
  grid-template-columns: repeat(auto-fill, minmax(min(18rem, 100%), 1fr));
  gap: 1.25rem;
  padding: 0;
  list-style: none;
}

.tile { display: grid; align-content: start; gap: 0.5rem; height: 100%; color: inherit; text-decoration: none }
.tile:hover { border-color: var(--primary) }
.tile h2 { font-size: 1.2rem; overflow-wrap: anywhere }
.mat { height: 14rem; margin-bottom: 0.5rem; padding: 1rem; border-radius: var(--radius); background: var(--muted) }
.mat.low { height: 8rem }
