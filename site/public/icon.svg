<svg xmlns="http://www.w3.org/2000/svg" viewBox="0 0 40 40" stroke="#4a3216" stroke-width="1" stroke-linejoin="round">
  <path d="M20 3 36 11 20 19 4 11Z" fill="#ecc994"/>
  <path d="M4 11 20 19V37L4 29Z" fill="#d4a562"/>
  <path d="M20 19 36 11V29L20 37Z" fill="#b58444"/>
  <path d="M10 8 26 16V23L30 21V14L14 6Z" fill="#fbf3e2"/>
</svg>
