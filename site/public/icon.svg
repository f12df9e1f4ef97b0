<svg xmlns="http://www.w3.org/2000/svg" viewBox="-56 -58 112 112" fill="none" stroke-linejoin="round">
  <rect x="-56" y="-58" width="112" height="112" rx="24" fill="#0f5e78"/>
  <path d="M-56 0H-20Q-8 0 0 13T20 27 33 0C33-42-33-42-33 0Q-33 27-20 27T0 13 20 0H56" stroke="#f6c62c" stroke-width="13"/>
  <path d="M-44 0H-22M33 11V0Q33-6 32-10M-7 21 7 5" stroke="#0f5e78" stroke-width="20"/>
  <path d="M-45 0H-21M33 12V0Q33-6 32-11M-8 22 8 4" stroke="#f6c62c" stroke-width="13"/>
</svg>
