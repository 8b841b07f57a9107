<svg xmlns="http://www.w3.org/2000/svg" viewBox="0 0 32 32">
  <path d="M16 2C22 2 27 13 27 19a11 11 0 0 1-22 0C5 13 10 2 16 2Z" fill="#efcf9c" stroke="#4a2f1a" stroke-width="2"/>
  <circle cx="16" cy="19" r="3.5" fill="#6b4425"/>
</svg>
