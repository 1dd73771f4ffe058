<svg xmlns="http://www.w3.org/2000/svg" viewBox="0 0 32 32">
  <path d="M9 20H2M9 23l-6 3M11 25l-4 5M23 20h7M23 23l6 3M21 25l4 5M10 17 6 11M22 17l4-6" stroke="#c93c18" stroke-width="2.4" stroke-linecap="round"/>
  <path d="M7 7 9 2A5 5 0 1 1 4 2.5zM25 7l-2-5a5 5 0 1 0 5 .5z" fill="#f0502e"/>
  <ellipse cx="16" cy="20" rx="9.5" ry="7" fill="#f0502e"/>
  <path d="M13 13h.01M19 13h.01" stroke="#fff" stroke-width="5.5" stroke-linecap="round"/>
  <path d="M13 13h.01M19 13h.01" stroke="#1b2b33" stroke-width="2.5" stroke-linecap="round"/>
</svg>
