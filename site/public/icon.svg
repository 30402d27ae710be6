<svg xmlns="http://www.w3.org/2000/svg" viewBox="0 0 64 64">
  <path fill="#b5402a" d="M0 0h64v64H0z"/>
  <rect x="11" y="15" width="42" height="28" rx="6" fill="#ffe38a"/>
  <path d="M20 22l6 14 6-12 6 12 6-14" fill="none" stroke="#3a1c14" stroke-width="3.5" stroke-linecap="round" stroke-linejoin="round"/>
  <path d="M20 50h24" stroke="#faf5ec" stroke-width="3" stroke-linecap="round"/>
</svg>
