.setup { display: flex; flex-flow: row wrap; gap: 0.3rem 1.4rem; margin: 0; padding: 0; border: 0; }
.setup label { margin: 0; }
.setup small { flex-basis: 100%; color: #a99dc7; font-size: 0.85rem; }

.hanging { width: min(24rem, 100vw - 1.5rem); max-width: none; }
.gases { display: grid; grid-template-columns: repeat(3, auto); gap: 0.6rem; }
.gases label { font-weight: 700; text-transform: capitalize; }

/* While they can be used, they stay close under the board. */
@media (orientation: portrait), (max-height: 560px) {
  .setup:enabled { order: -1; }
}
