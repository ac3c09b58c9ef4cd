<svg xmlns="http://www.w3.org/2000/svg" viewBox="-16 -4 48 48">
  <rect x="-16" y="-4" width="48" height="48" rx="10" fill="#1c1915"/>
  <path fill="#f5f1e8" d="M8 1C10.4 1 11.4 3 11.4 5.4C11.4 8.4 10 10 10 13C10 17 14.6 21 14.6 28C14.6 33 12.8 36.5 11.6 39H4.4C3.2 36.5 1.4 33 1.4 28C1.4 21 6 17 6 13C6 10 4.6 8.4 4.6 5.4C4.6 3 5.6 1 8 1Z"/>
  <path stroke="#1c1915" stroke-width="1.5" d="M4 11.5H12M4 14.5H12"/>
</svg>
