<svg xmlns="http://www.w3.org/2000/svg" viewBox="0 0 360 112">
  <defs>
    <g id="tree">
      <path d="M-3 160V52L-26 28l3-2L-2 44V24h4v20l20-18 3 2L3 52v108z"/>
      <path d="M-48 30a11 11 0 0 1 8-17 20 14 0 0 1 26-8 22 14 0 0 1 32 1 18 13 0 0 1 23 8 10 10 0 0 1 7 16z"/>
    </g>
  </defs>
  <use href="#tree" transform="translate(60 62) scale(0.6)" fill="#336436"/>
  <use href="#tree" transform="translate(175 44) scale(0.75)" fill="#336436"/>
  <use href="#tree" transform="translate(318 36) scale(0.8)" fill="#376b38"/>
  <use href="#tree" transform="translate(115 50) scale(0.7)" fill="#3c733b"/>
  <use href="#tree" transform="translate(248 12) scale(1.1)" fill="#467f40"/>
</svg>
