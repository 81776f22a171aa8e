.panel {
  display: flex;
  flex-direction: column;
  gap: 0.9rem;
  padding: 1.2rem 1.4rem;
  overflow-y: auto;
}

p, h2 { margin: 0; }
h2 { margin-block: 0.1rem 0.4rem; font-size: 1.6rem; }

.address { color: #f0b868; font-size: 0.75rem; letter-spacing: 0.12em; text-transform: uppercase; }
.tip { color: #d3c9ea; line-height: 1.5; }

.buttons { display: flex; flex-wrap: wrap; gap: 0.45rem 0.3rem; }
.buttons button { flex: auto; gap: 0.25rem; min-height: 2.5rem; padding-inline: 0; font-size: 0.85rem; }
.buttons .large { flex-basis: 45%; gap: 0.5rem; min-height: 3rem; font-size: 1.05rem; }
.buttons button:not(.primary) { background: #2c2149; }
.buttons button:not(.primary):enabled:hover { background: #3b2d61; }

small { color: #a99dc7; font-size: 0.85rem; }

ol { display: flex; flex-wrap: wrap; gap: 0.3rem; margin: 0.4rem 0 0; padding: 0; list-style: none; }
li { margin: 0; }

.turn {
  display: grid;
  place-content: center;
  width: 2rem;
  height: 2rem;
  min-height: 0;
  border: 1px dashed #65568d;
  border-radius: 50%;
  color: #b9aed6;
  font-size: 0.85rem;
}

.turn.planted { border-color: transparent; background: #e09a45; color: #2d1406; font-weight: 700; }
.undone .turn { opacity: 0.45; }

/* Pointing at a turn half fades all that pressing it would undo. */
@media (hover: hover) {
  .played:hover, .played:hover ~ .played { opacity: 0.75; }
}

@media (orientation: portrait), (max-height: 560px) {
  .panel { gap: 0.6rem; padding: 0.6rem 0.8rem 1.5rem; }
  .buttons { order: -1; gap: 0.2rem; }

  /* They share one row evenly, but a long label keeps the room that it needs. */
  .buttons button, .buttons .large {
    flex: 1;
    flex-direction: column;
    gap: 0.15rem;
    min-width: max-content;
    height: auto;
    padding: 0.45rem 0.1rem;
    font-size: 0.8rem;
  }

  /* The tip comes first until play begins, and then the report does. */
  .panel:has(.played, :global(.tap-again)) :global(.report) { order: -1; }
}
