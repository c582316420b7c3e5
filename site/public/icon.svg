<svg xmlns="http://www.w3.org/2000/svg" viewBox="0 0 32 32">
  <path d="M7 25 25 7" stroke="#17306b" stroke-width="2"/>
  <circle cx="7" cy="25" r="6" fill="#d92b5a"/>
  <circle cx="16" cy="16" r="6" fill="#f2ac1d"/>
  <circle cx="25" cy="7" r="6" fill="#1f9d58"/>
</svg>
