<svg xmlns="http://www.w3.org/2000/svg" viewBox="0 0 32 32" fill="#fff">
  <rect width="32" height="32" rx="8" fill="#b4491f"/>
  <circle cx="7.5" cy="15" r="2.6"/><circle cx="12.5" cy="9" r="2.8"/>
  <circle cx="19.5" cy="9" r="2.8"/><circle cx="24.5" cy="15" r="2.6"/>
  <path d="M16 15c3 0 7 5.5 7 8s-3 2.5-7 2.5-7 0-7-2.5 4-8 7-8z"/>
</svg>
