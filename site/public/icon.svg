<svg xmlns="http://www.w3.org/2000/svg" viewBox="0 0 32 32">
  <rect width="32" height="32" rx="7" fill="#282063"/>
  <g fill="#b9dc7c"><circle cx="24" cy="22" r="3.6"/><circle cx="27" cy="12" r="2.6"/><path d="M5 24h4v5H5zM15 24h4v5h-4z"/></g>
  <path d="M2 26q0-8 4-10h12q4 2 4 10z" fill="#3f9b62"/>
  <path d="M11 15q0-5 3-7h8q3 2 3 7z" fill="#e2955a"/>
</svg>
