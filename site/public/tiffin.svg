<svg xmlns="http://www.w3.org/2000/svg" viewBox="0 0 32 32">
  <path d="M11 8V5.5A3.5 3.5 0 0 1 14.5 2h3A3.5 3.5 0 0 1 21 5.5V8" fill="none" stroke="#8a8f96" stroke-width="2"/>
  <path d="M5 14v-2a5 5 0 0 1 5-5h12a5 5 0 0 1 5 5v2z" fill="#f0ad1c"/>
  <rect x="5" y="15" width="22" height="7" rx="1.5" fill="#cf4a1a"/>
  <path d="M5 23h22v4a3 3 0 0 1-3 3H8a3 3 0 0 1-3-3z" fill="#4d8b3c"/>
</svg>
