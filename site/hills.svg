<svg xmlns="http://www.w3.org/2000/svg" viewBox="0 0 640 160">
  <circle cx="545" cy="72" r="26" fill="#f8c471"/>
  <path d="M120 160 260 92l44 22 86-66 70 58 40-20 52 6 48-40 40 30v78z" fill="#2a809b"/>
  <path d="M0 160l210-22 110-20 80 18 90-26 80 20 70-18v48z" fill="#0a4a61"/>
</svg>
