<svg xmlns="http://www.w3.org/2000/svg" viewBox="0 0 32 32">
  <path d="M4 12h7V6h10v6h7v13H4z" fill="#d93d30"/>
  <path d="M2 10h28v2H2zM10 4h12v2H10z" fill="#3d3430"/>
  <path d="M8 15h5v5H8zM19 15h5v5h-5z" fill="#fff0b8"/>
  <path d="M10 26h0M22 26h0" stroke="#3d3430" stroke-width="7" stroke-linecap="round"/>
</svg>
