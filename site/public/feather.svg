<svg xmlns="http://www.w3.org/2000/svg" width="32" height="32" viewBox="0 0 32 32">
  <path d="M2 2c9 0 19 5 22 15l-4 1 4 3-3 3C10 22 3 13 2 2z" fill="#fffbea" stroke="#3a2218" stroke-width="1.5" stroke-linejoin="round"/>
  <path d="M9 9l21 21" stroke="#3a2218" stroke-width="1.5" stroke-linecap="round"/>
</svg>
