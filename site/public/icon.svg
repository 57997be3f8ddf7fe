<svg xmlns="http://www.w3.org/2000/svg" viewBox="0 0 32 32">
  <rect width="32" height="32" rx="7" fill="#b5cc82"/>
  <path d="M16 10a6 6 0 1 0-6 6h12a6 6 0 1 1-6 6v-2m0-8v-2" fill="none" stroke="#b8402c" stroke-width="4"/>
</svg>
