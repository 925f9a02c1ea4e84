<svg xmlns="http://www.w3.org/2000/svg" viewBox="0 0 32 32">
  <rect x="4" y="6" width="24" height="25" rx="6" fill="#bfe0dc"/>
  <path d="M4 23h24v2a6 6 0 0 1-6 6H10a6 6 0 0 1-6-6z" fill="#5b3d28"/>
  <path d="M16 24C9 22 8 17 8 13c5 1 7 4 8 8 0-6 3-10 8-11 1 7-2 12-8 14z" fill="#3f9a4d"/>
  <rect x="7" y="1" width="18" height="6" rx="2" fill="#cfa548"/>
</svg>
