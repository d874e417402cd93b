<svg xmlns="http://www.w3.org/2000/svg" viewBox="0 0 32 32">
  <linearGradient id="rays" x1="0" y1="1" x2="0" y2="0">
    <stop offset="0.1" stop-color="#6cf5b0"/>
    <stop offset="0.65" stop-color="#b0305c"/>
    <stop offset="1" stop-color="#b0305c" stop-opacity="0"/>
  </linearGradient>
  <rect width="32" height="32" rx="7" fill="#070d1a"/>
  <path d="M4 25c8 4 9-2 13-4s7 1 11-3L25 3H8z" fill="url(#rays)"/>
</svg>
