<svg xmlns="http://www.w3.org/2000/svg" viewBox="-16 -16 32 32">
  <circle r="14" fill="#8fc3d6" stroke="#1d272e" stroke-width="4"/>
  <g transform="rotate(25)">
    <path d="M 0 -11 L 4 0 H -4 Z" fill="#d92b1c"/>
    <path d="M 0 11 L 4 0 H -4 Z" fill="#fff"/>
  </g>
</svg>
