<svg xmlns="http://www.w3.org/2000/svg" viewBox="0 0 32 8" width="32" height="8">
  <path fill="#b5402a" d="M0 0h32v8H0z"/>
  <path fill="#f2bf3a" d="M8 0l6 4-6 4-6-4z"/>
  <path fill="#1aa08b" d="M24 0l6 4-6 4-6-4z"/>
  <path fill="#3a1c14" d="M8 2.5L10.3 4 8 5.5 5.7 4z"/>
  <path fill="#faf5ec" d="M24 2.5L26.3 4 24 5.5 21.7 4z"/>
</svg>
