<svg xmlns="http://www.w3.org/2000/svg" viewBox="0 0 32 32">
  <rect width="32" height="32" rx="7" fill="#1d1229"/>
  <circle cx="8" cy="20" r="5" fill="#f4595e"/>
  <circle cx="16" cy="10" r="5" fill="#f7c531"/>
  <circle cx="24" cy="20" r="5" fill="#4f9df7"/>
</svg>
