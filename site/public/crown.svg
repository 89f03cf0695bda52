<svg xmlns="http://www.w3.org/2000/svg" viewBox="0 0 16 16" shape-rendering="crispEdges">
  <path d="M0 0h16v16H0z" fill="#1b1230"/>
  <path d="M2 4h2v2h1v2h1V6h1V3h2v3h1v2h1V6h1V4h2v9H2z" fill="#ffc12e"/>
  <path d="M7 9h2v2H7z" fill="#d93a35"/>
</svg>
