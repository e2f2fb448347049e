<svg xmlns="http://www.w3.org/2000/svg" viewBox="0 0 32 32">
  <rect width="32" height="32" rx="7" fill="#1d2a2e"/>
  <path d="M16 4C13 10 8 14 8 19.5a8 8 0 0 0 16 0C24 14 19 10 16 4Z" fill="#f2a93b"/>
</svg>
