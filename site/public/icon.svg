<svg xmlns="http://www.w3.org/2000/svg" viewBox="-16 -16 32 32" stroke="#15121a" stroke-width="2">
  <path d="M0 0V-15A15 15 0 0 1 15 0Z" fill="#2352d6"/>
  <path d="M0 0H15A15 15 0 0 1 0 15Z" fill="#d4213d"/>
  <path d="M0 0V15A15 15 0 0 1 -15 0Z" fill="#0e9c74"/>
  <path d="M0 0H-15A15 15 0 0 1 0 -15Z" fill="#f2761b"/>
  <circle r="6" fill="#f8c92c"/>
</svg>
