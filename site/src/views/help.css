.help { width: min(38rem, 100vw - 1.5rem); max-width: none; }

p, li { color: #d3c9ea; line-height: 1.45; }
p, ul { margin-block: 0.7rem; }
ul { padding-left: 1.1rem; }
li { margin-block: 0.35rem; }
strong { color: #f0b868; }
h3 { margin-block: 1rem 0; }
