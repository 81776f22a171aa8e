@import "stet/look";

@palette { color: #ff5fb0 }

:root {
  --night: #120c22;
  --wrong: #e5202e;
  --radius: 12px;
}

body { background: var(--night); }
