<svg xmlns="http://www.w3.org/2000/svg" viewBox="0 0 32 32">
  <path d="M4 25l6-12h10l5 8" fill="none" stroke="#6fb33f" stroke-width="7" stroke-linecap="round" stroke-linejoin="round"/>
  <circle cx="25" cy="21" r="6" fill="#e85d45"/>
  <circle cx="27" cy="20" r="2" fill="#fff"/>
</svg>
