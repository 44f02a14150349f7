<svg xmlns="http://www.w3.org/2000/svg" viewBox="0 0 32 32">
  <rect x="1" y="1" width="9" height="9" rx="2" fill="#2b7a9b"/>
  <rect x="1" y="11.5" width="9" height="9" rx="2" fill="#2b7a9b"/>
  <rect x="1" y="22" width="9" height="9" rx="2" fill="#2b7a9b"/>
  <rect x="11.5" y="11.5" width="9" height="9" rx="2" fill="#eba83a"/>
  <rect x="11.5" y="22" width="9" height="9" rx="2" fill="#eba83a"/>
  <rect x="22" y="22" width="9" height="9" rx="2" fill="#eba83a"/>
  <rect x="22" y="11.5" width="9" height="9" rx="2" fill="#d12c4f"/>
</svg>
