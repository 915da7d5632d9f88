<svg xmlns="http://www.w3.org/2000/svg" viewBox="0 0 32 32">
  <rect width="32" height="32" rx="7" fill="#b8372e"/>
  <g transform="rotate(10 16 16)">
    <rect x="8" y="5" width="16" height="22" rx="1.5" fill="#fffaf0"/>
    <circle cx="14.5" cy="20" r="3" fill="#25304a"/>
    <path d="M16.7 20V10l4 3" fill="none" stroke="#25304a" stroke-width="1.6"/>
  </g>
</svg>
