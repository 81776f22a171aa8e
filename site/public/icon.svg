<svg xmlns="http://www.w3.org/2000/svg" viewBox="0 0 32 32" fill="none" stroke-linecap="round">
  <rect width="32" height="32" rx="7" fill="#d88f3c"/>
  <path d="M6 5L16 16L26 5M16 16V28" stroke="#2a1430" stroke-width="8"/>
  <path d="M6 5L16 16L26 5M16 16V28" stroke="#ff8fc8" stroke-width="3"/>
</svg>
