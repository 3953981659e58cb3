<svg xmlns="http://www.w3.org/2000/svg" viewBox="0 0 32 32">
  <path d="M0 16h32" stroke="#9aa0a6" stroke-width="3"/>
  <path d="M9 4v24M23 4v24" stroke="#d9480f" stroke-width="5"/>
  <path d="M4 9v14M28 9v14" stroke="#2264d1" stroke-width="4"/>
</svg>
