.rack { margin-top: auto; }
small { color: #a99dc7; font-size: 0.85rem; }
.pegs { display: grid; grid-template-columns: repeat(6, minmax(0, 3.4rem)); gap: 0.4rem; margin-top: 0.4rem; }
.trophy:not(.eaten) { filter: brightness(0) invert(1); opacity: 0.12; }
