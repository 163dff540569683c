<svg xmlns="http://www.w3.org/2000/svg" viewBox="0 0 32 32" stroke-linecap="round" stroke-width="5">
  <path d="M13 17 8 4" stroke="#ff8674"/>
  <path d="M19 17 24 4" stroke="#62d3d0"/>
  <path d="M2 15h28q0 9-9 12l2 4H9l2-4q-9-3-9-12" fill="#a2978b"/>
</svg>
