<svg xmlns="http://www.w3.org/2000/svg" viewBox="0 0 32 32">
  <rect width="32" height="32" rx="7" fill="#17142e"/>
  <path d="M16 6 29 26H3Z" fill="#f2bd55"/>
  <path d="M16 6 29 26H20Z" fill="#b97f2e"/>
</svg>
