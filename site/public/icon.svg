<svg xmlns="http://www.w3.org/2000/svg" viewBox="-44 -7 88 88">
  <rect x="-44" y="-7" width="88" height="88" rx="16" fill="#11151f"/>
  <circle cy="66" r="7" fill="#a32f36"/>
  <path d="M-5 8V0H5V8Q23 12 23 38Q23 52 34 60V64H-34V60Q-23 52 -23 38Q-23 12 -5 8Z" fill="#e6bd63"/>
</svg>
