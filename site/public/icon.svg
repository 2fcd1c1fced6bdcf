<svg xmlns="http://www.w3.org/2000/svg" viewBox="-12 -12 24 24">
  <rect x="-12" y="-12" width="24" height="24" rx="5" fill="#e0b67e"/>
  <g fill="#47260f">
    <path d="M0 8.5c-4 2-7.5 1-7-2.5c.5-3 3-7.5 7-7.5s6.5 4.5 7 7.5c.5 3.5-3 4.5-7 2.5z"/>
    <ellipse cx="-3" cy="-6.5" rx="2.3" ry="3.2"/>
    <ellipse cx="3" cy="-6.5" rx="2.3" ry="3.2"/>
    <ellipse cx="-7.8" cy="-2" rx="2.1" ry="2.8"/>
    <ellipse cx="7.8" cy="-2" rx="2.1" ry="2.8"/>
  </g>
</svg>
