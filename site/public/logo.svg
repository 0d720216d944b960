<svg xmlns="http://www.w3.org/2000/svg" viewBox="0 0 32 32">
  <path d="M1 1h30v30H1z" fill="#fffdf7"/>
  <path d="M21 1h10v10H21zM1 21h10v10H1z" fill="#23201c"/>
  <path d="M1 1h10v10H1z" fill="#27508f"/>
  <path d="M21 21h10v10H21z" fill="#b23a2b"/>
  <path d="M1 1h30v30H1zM11 1v30M21 1v30M1 11h30M1 21h30" fill="none" stroke="#23201c" stroke-width="1.5"/>
</svg>
