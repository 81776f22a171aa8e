.sharing { display: grid; grid-template-columns: auto minmax(0, 1fr); column-gap: 0.3rem; }
button { background: #2c2149; }
button:hover { background: #3b2d61; }
input { color: #a99dc7; text-overflow: ellipsis; }
small { grid-column: 1 / -1; color: #a99dc7; font-size: 0.85rem; }

.refusal {
  z-index: 1;
  display: flex;
  grid-area: stage;
  place-self: start center;
  align-items: center;
  gap: 0.8rem;
  margin: 0.4rem;
  padding: 0.3rem 0.3rem 0.3rem 1rem;
  border: 1px solid var(--wrong);
  border-radius: var(--radius);
  background: #1b1331;
}

.refusal p { margin: 0; }
