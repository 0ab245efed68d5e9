<svg xmlns="http://www.w3.org/2000/svg" viewBox="-16 -16 32 32">
  <circle r="14.5" fill="#fff" stroke="#2f5577" stroke-width="2"/>
  <circle r="9" fill="#b5432e"/>
  <path d="M0 0V-9A9 9 0 0 0 -9 0Z" fill="#e0a030"/>
</svg>
