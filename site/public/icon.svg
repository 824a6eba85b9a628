<svg xmlns="http://www.w3.org/2000/svg" viewBox="0 0 40 40">
  <circle cx="20" cy="20" r="20" fill="#251a4d"/>
  <circle cx="20" cy="20" r="14.5" fill="none" stroke="#6d5bb8" stroke-width="1.5"/>
  <circle cx="20" cy="20" r="9" fill="#ffb547"/>
  <circle cx="20" cy="20" r="2" fill="#251a4d"/>
</svg>
