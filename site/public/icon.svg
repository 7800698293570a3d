<svg xmlns="http://www.w3.org/2000/svg" viewBox="0 0 32 32" fill="none" stroke-width="4" stroke-linecap="round" stroke-linejoin="round">
  <path d="M3 27l6-8 7-2" stroke="#1f6fb2"/>
  <path d="M16 17l7-3 6-9" stroke="#d2611f"/>
  <path d="M16 4v24" stroke="#888" stroke-width="2" stroke-dasharray="2 4"/>
</svg>
