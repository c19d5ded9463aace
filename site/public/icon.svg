<svg xmlns="http://www.w3.org/2000/svg" viewBox="0 0 32 32" stroke="#24201b" stroke-width="2">
  <circle cx="11" cy="16" r="9.5" fill="#ffc48f"/>
  <circle cx="21" cy="16" r="9.5" fill="#a9dcf5" fill-opacity=".75"/>
</svg>
