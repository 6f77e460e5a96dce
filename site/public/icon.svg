<svg xmlns="http://www.w3.org/2000/svg" viewBox="0 0 32 32">
  <rect width="32" height="32" rx="6" fill="#5b8ebd"/>
  <ellipse cx="16" cy="16" rx="14" ry="11" fill="#f8e7bd" transform="rotate(-15 16 16)"/>
  <path d="M10 12h13M8 16h16M9 20h11" stroke="#a8834a" stroke-width="2" stroke-linecap="round"/>
</svg>
