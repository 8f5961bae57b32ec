<svg xmlns="http://www.w3.org/2000/svg" viewBox="0 0 32 32" stroke-width="2.4" stroke-linecap="round">
  <rect width="32" height="32" rx="6" fill="#f5ecd6"/>
  <path d="M8.5 7v18M13.5 7v18M18.5 7v18M23.5 7v18" stroke="#1f2c4d"/>
  <path d="M4 21 28 11" stroke="#a32a1e"/>
</svg>
