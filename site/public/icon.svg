<svg xmlns="http://www.w3.org/2000/svg" viewBox="0 0 32 32">
  <rect width="32" height="32" rx="7" fill="#cfe6f2"/>
  <path d="M2 6 14 14 30 6" fill="none" stroke="#5b3d28" stroke-width="2.5" stroke-linecap="round"/>
  <path d="M11 13h7v9l4 2a3 3 0 0 1-3 5l-8-4Z" fill="#c4452f"/>
</svg>
