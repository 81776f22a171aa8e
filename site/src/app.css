.game {
  display: grid;
  grid-template: "stage masthead" auto "stage panel" minmax(0, 1fr) / minmax(0, 1fr) 22rem;
  height: 100dvh;
  background: var(--night);
}

.game > :global(.stage) { grid-area: stage; }
.game > :global(.panel) { grid-area: panel; }

.masthead { grid-area: masthead; display: grid; gap: 1rem; padding: 1.4rem 1.4rem 0; }
.masthead nav { --gap: 0.25rem; flex-wrap: nowrap; }

h1 { margin: 0; }
h1 svg { display: block; width: 100%; max-width: 15rem; overflow: visible; }
.blue { color: #45d5ff; }
.pink { color: #ff5fb0; }

@media (orientation: portrait) {
  .game {
    grid-template: "masthead" auto "stage" min(124vw, 64svh) "panel" auto / minmax(0, 1fr);
    height: auto;
  }
}

@media (orientation: portrait), (max-height: 560px) {
  .masthead { grid-template-columns: minmax(0, 6.5rem) auto; gap: 0.25rem; justify-content: space-between; align-items: center; padding: 0.4rem 0.8rem; }
}
