<svg xmlns="http://www.w3.org/2000/svg" viewBox="0 0 32 32" fill="none" stroke-width="4" stroke-linecap="round">
  <rect width="32" height="32" rx="6" fill="#f3ecdd"/>
  <path d="M5 14h7c7 0 6-7 15-7" stroke="#1d5a96"/>
  <path d="M5 18h7c7 0 6 7 15 7" stroke="#ad4316"/>
</svg>
