<svg xmlns="http://www.w3.org/2000/svg" viewBox="0 0 32 32" fill="none" stroke-width="4">
  <rect width="32" height="32" rx="7" fill="#262c3c"/>
  <path d="M6 28A22 22 0 0 1 28 6" stroke="#f07860"/>
  <path d="M10 28A18 18 0 0 1 28 10" stroke="#f0cd85"/>
  <path d="M14 28A14 14 0 0 1 28 14" stroke="#78c890"/>
  <path d="M18 28A10 10 0 0 1 28 18" stroke="#8090f0"/>
</svg>
