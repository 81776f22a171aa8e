p { margin: 0; }

.report {
  display: grid;
  gap: 0.5rem;
  padding: 0.8rem 1rem;
  border: 1px solid #382b55;
  border-radius: var(--radius);
  background: #1b1331;
}

.report.flawed { border-color: var(--wrong); }
.report.won { border-color: var(--right); }
.tap-again { display: none; font-size: 0.85rem; }
.finale { color: #f0b868; }
.timing { color: #f0b868; font-size: 0.85rem; }
.tally { color: #a99dc7; font-size: 0.85rem; }

@media (hover: none) {
  .tap-again { display: block; }
}
