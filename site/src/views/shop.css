.setup { display: flex; flex-flow: row wrap; gap: 0.3rem 1.4rem; margin: 0; padding: 0; border: 0; }
.setup label { margin: 0; }
.setup small { flex-basis: 100%; color: #a99dc7; font-size: 0.85rem; }

/* While they can be used, they stay close under the board. */
@media (orientation: portrait), (max-height: 560px) {
  .setup:enabled { order: -1; }
}
