<svg xmlns="http://www.w3.org/2000/svg" viewBox="-26 -30 52 52">
  <path fill="#6fbf6a" d="M 0 -18 q 3 -13 16 -10 q -3 12 -16 10"/>
  <circle r="20" fill="#ffa45c"/>
  <path fill="none" stroke="#26121c" stroke-width="5" d="M -8 -9 H 7 L -3 12"/>
</svg>
