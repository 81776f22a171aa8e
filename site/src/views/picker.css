.town { width: min(42rem, 100vw - 1.5rem); max-width: none; }

h3 {
  margin: 0.9rem 0 0.4rem;
  color: var(--muted-foreground);
  font-size: 0.75rem;
  letter-spacing: 0.12em;
  text-transform: uppercase;
}

.street { display: grid; grid-template-columns: repeat(4, minmax(0, 1fr)); gap: 0.5rem; margin: 0; }

.tile {
  display: grid;
  gap: 0.15rem;
  align-content: start;
  justify-items: center;
  padding: 0.4rem 0.2rem;
  border: 1px solid var(--border);
  border-radius: var(--radius);
  background: var(--night);
  font-size: clamp(0.7rem, 2.6vw, 0.9rem);
  text-align: center;
}

.tile:hover, .tile[aria-current] { border-color: var(--primary); }
.thumbnail { --bore: 1.9; width: 100%; max-width: 7.5rem; height: auto; }
small { color: var(--muted-foreground); font-size: 0.85em; }
.thumbnail, .prize { grid-area: 1 / 1; }
.prize { place-self: end; width: 23%; height: auto; }

.yours { margin-block: 0.9rem 0.5rem; }
.made p { grid-column: 1 / -1; margin: 0; color: var(--muted-foreground); }
.lot { display: grid; grid-template-columns: minmax(0, 1fr); grid-template-rows: 1fr; overflow-wrap: anywhere; }
.silhouette { fill: #2e1f3a; }
.won circle { fill: var(--right); }
.won path { fill: none; stroke: #0b2a16; stroke-width: 0.24; stroke-linecap: round; }
.remove { padding-inline: 0; color: var(--muted-foreground); font-size: 0.8rem; }
