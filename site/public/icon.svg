<svg xmlns="http://www.w3.org/2000/svg" viewBox="0 0 32 32">
  <rect width="32" height="32" rx="6" fill="#c9765a"/>
  <path d="M0 16h32M7 .4l18 31.2M25 .4 7 31.6" stroke="#fbe9b4" stroke-width="3"/>
  <circle cx="16" cy="16" r="6.5" fill="#7f9c5c" stroke="#fbe9b4" stroke-width="3.5"/>
</svg>
