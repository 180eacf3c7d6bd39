<svg xmlns="http://www.w3.org/2000/svg" viewBox="0 0 32 32">
  <rect x="2" y="2" width="28" height="28" rx="6" fill="#2f3f97"/>
  <path d="M16 4 28 16 16 28 4 16Z" fill="#ffc53d"/>
  <path d="M16 10 22 16 16 22 10 16Z" fill="#b3293a"/>
</svg>
