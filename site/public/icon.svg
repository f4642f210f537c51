<svg xmlns="http://www.w3.org/2000/svg" viewBox="0 0 32 32">
  <rect width="32" height="32" rx="6" fill="#2c2f35"/>
  <rect x="5" y="5" width="18" height="18" rx="5" fill="#f3e4c4" stroke="#9a5b27" stroke-width="2"/>
  <path d="M11 27 18 11 29 24z" fill="#ffb31c"/>
  <path d="M7 2 27 30" stroke="#2c2f35" stroke-width="2.5"/>
</svg>
