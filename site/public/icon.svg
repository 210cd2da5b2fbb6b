<svg xmlns="http://www.w3.org/2000/svg" viewBox="0 0 32 32">
  <rect width="32" height="32" rx="7" fill="#0b0a18"/>
  <g fill="none" stroke-linecap="round" stroke-linejoin="round">
    <path d="M5,24 H10 V8 L22,24 V8 H27" stroke="#ff4f9a" stroke-width="4"/>
    <path d="M5,24 H10 V8 L22,24 V8 H27" stroke="#ffe3f0" stroke-width="1.4"/>
  </g>
</svg>
