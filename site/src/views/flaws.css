.flaw { stroke-width: 0.04; stroke-linecap: round; stroke-linejoin: round; }
.buried { fill: var(--wrong); stroke: #fff; }
.stray { fill: #ffc233; stroke: #241226; }
.symbol { stroke-width: 0.08; }

.flaw-key { margin: 0; padding: 0; list-style: none; color: #d3c9ea; font-size: 0.85rem; }
li { display: flex; align-items: center; gap: 0.4rem; margin: 0; }
svg { width: 1.5rem; height: 1.5rem; }
