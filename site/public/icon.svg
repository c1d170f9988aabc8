<svg xmlns="http://www.w3.org/2000/svg" viewBox="0 0 32 32">
  <rect width="32" height="32" rx="6" fill="#1f5c4a"/>
  <path d="M7 9v14M13 9v14M25 9v14" stroke="#fbf7ee" stroke-width="4"/>
  <path d="M19 19v4" stroke="#f0a35e" stroke-width="4"/>
</svg>
