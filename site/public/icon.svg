<svg xmlns="http://www.w3.org/2000/svg" viewBox="0 0 32 32">
  <circle cx="16" cy="16" r="14.5" fill="#2c6a5c" stroke="#b98d5c" stroke-width="2"/>
  <path d="M3 12l7 1 6 4 6-4 7-1M16 17l-1 6 2 6" fill="none" stroke="#ffd66e" stroke-width="2.4" stroke-linejoin="round"/>
</svg>
