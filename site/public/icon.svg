<svg xmlns="http://www.w3.org/2000/svg" viewBox="0 0 32 32">
  <circle cx="9" cy="22" r="8" fill="#cf3a2b"/>
  <circle cx="21" cy="11" r="10" fill="#cf3a2b"/>
  <circle cx="14.5" cy="17" r="3.5" fill="#f7cd5f"/>
</svg>
