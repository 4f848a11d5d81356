<svg xmlns="http://www.w3.org/2000/svg" viewBox="-16 -16 32 32">
  <circle r="14.5" fill="#0d1b24" stroke="#d9b56c" stroke-width="3"/>
  <path d="M8-8 3 3-3-3Z" fill="#ff7a6b"/>
  <path d="M-8 8 3 3-3-3Z" fill="#e8e4d8"/>
</svg>
