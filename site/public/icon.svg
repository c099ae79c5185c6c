<svg xmlns="http://www.w3.org/2000/svg" viewBox="0 0 32 32">
  <rect width="32" height="32" rx="6" fill="#0b2138"/>
  <path d="M14 5v17H5z" fill="#45bde6"/>
  <path d="M16 4c9 4 12 12 10 18H16z" fill="#ffd25e"/>
  <path d="M5 24h22l-3 4H8z" fill="#fff"/>
</svg>
