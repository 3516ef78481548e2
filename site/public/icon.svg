<svg xmlns="http://www.w3.org/2000/svg" viewBox="0 0 32 32">
  <rect width="32" height="32" rx="8" fill="#0f6b66"/>
  <g fill="#fff">
    <circle cx="16" cy="9" r="3"/>
    <rect x="7" y="15" width="18" height="2" rx="1"/>
    <circle cx="16" cy="23" r="3"/>
  </g>
  <path d="M11 12 21 6M11 26 21 20" stroke="#ffb347" stroke-width="2" stroke-linecap="round"/>
</svg>
