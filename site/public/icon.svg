<svg xmlns="http://www.w3.org/2000/svg" viewBox="0 -20 120 120" stroke-linecap="round" stroke-linejoin="round">
  <path fill="#c4482b" d="M9 47C7 36 8 24 12 14q2-3 5 0c5 7 15 8 21 1l3-6q3-3 7 0c10 9 22 17 38 20c14 2 24 5 25 13q-5 4-13 4z"/>
  <path fill="none" stroke="#d9a05b" stroke-width="13" d="M12 53H60l46 20"/>
</svg>
