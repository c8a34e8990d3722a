<svg xmlns="http://www.w3.org/2000/svg" viewBox="0 0 32 32">
  <rect width="32" height="32" rx="7" fill="#0a1020"/>
  <path d="M4 4C9 12 16 14 28 15v2C16 18 9 20 4 28z" fill="#40e0d0"/>
  <circle cx="22" cy="8" r="3" fill="#ffc43d"/>
</svg>
