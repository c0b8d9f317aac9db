<svg xmlns="http://www.w3.org/2000/svg" viewBox="0 0 32 32">
  <path d="M9 13l5-9M23 13l-5-9" stroke="#8a7f6d" stroke-width="2.5" stroke-linecap="round"/>
  <path d="M1 13h14v16H5z" fill="#1f6f54"/>
  <path d="M17 13h14l-4 16H17z" fill="#d9822b"/>
</svg>
