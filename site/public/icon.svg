<svg xmlns="http://www.w3.org/2000/svg" viewBox="0 0 32 32">
  <rect width="32" height="32" rx="7" fill="#3f9d5c"/>
  <ellipse cx="16" cy="19" rx="13" ry="9" fill="#f4efe4"/>
  <circle cx="16" cy="14" r="7" fill="#ff6b2c" stroke="#4a1500"/>
</svg>
