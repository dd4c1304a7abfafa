<svg xmlns="http://www.w3.org/2000/svg" viewBox="0 0 32 32">
  <rect width="32" height="32" rx="7" fill="#08111c"/>
  <g stroke-width="3.5" stroke-linecap="round">
    <path d="M16 16V27M16 16L6.5 10.5M16 16L25.5 10.5M16 16L6.5 21.5M16 16L25.5 21.5" stroke="#6fd3ff"/>
    <path d="M16 11V5" stroke="#ff9447"/>
  </g>
</svg>
