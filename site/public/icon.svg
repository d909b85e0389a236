<svg xmlns="http://www.w3.org/2000/svg" viewBox="0 0 32 32">
  <circle cx="16" cy="16" r="14.5" fill="#6b2f0a" stroke="#f4efe3" stroke-width="3"/>
  <circle cx="13" cy="14" r="6" fill="#f5b82e"/>
  <circle cx="21" cy="21" r="3" fill="#f5b82e"/>
</svg>
