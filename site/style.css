@import "stet/look";

@palette { color: #ff5fb0 }

:root {
  --night: #120c22;
  --wrong: #e5202e;
  --right: #5cf28c;
  --radius: 12px;
  --font-size: 15px;
}

body { background: var(--night); }
dialog { background: #1d1533; }

@media (prefers-reduced-motion: reduce) {
  * { animation: none !important; transition: none !important; }
}
