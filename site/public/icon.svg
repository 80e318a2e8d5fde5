<svg xmlns="http://www.w3.org/2000/svg" viewBox="0 0 32 32">
  <rect width="32" height="32" rx="7" fill="#17142f"/>
  <path d="M7 10h0 M15 10h10" stroke="#ff8fa3" stroke-width="6" stroke-linecap="round"/>
  <path d="M7 22h10 M25 22h0" stroke="#6fe8dc" stroke-width="6" stroke-linecap="round"/>
</svg>
