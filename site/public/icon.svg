<svg xmlns="http://www.w3.org/2000/svg" viewBox="-1 -1 10 10">
  <rect x="-1" y="-1" width="10" height="10" rx="2" fill="#1b2454"/>
  <polygon points="0,2 2,1 5,0 4,2 4,4 5,2 8,1 7,3 8,4 5,5 6,6 8,6 6,8 3,8 1,6 2,3 0,3" fill="#ecc765"/>
</svg>
