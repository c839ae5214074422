<svg xmlns="http://www.w3.org/2000/svg" viewBox="0 0 16 16">
  <rect x="1" y="1" width="9" height="6" rx="1.5" fill="#4a8ad4"/>
  <rect x="11" y="1" width="4" height="6" rx="1.5" fill="#c4629a"/>
  <rect x="1" y="9" width="4" height="6" rx="1.5" fill="#4a8ad4"/>
  <rect x="6" y="9" width="9" height="6" rx="1.5" fill="#1fa276"/>
</svg>
