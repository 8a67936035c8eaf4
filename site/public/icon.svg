<svg xmlns="http://www.w3.org/2000/svg" viewBox="0 0 16 16">
  <rect x="0" y="2" width="8" height="3" rx="1" fill="#25706a"/>
  <rect x="6" y="6.5" width="5" height="3" rx="1" fill="#e8ab38"/>
  <rect x="9" y="11" width="7" height="3" rx="1" fill="#25706a"/>
</svg>
