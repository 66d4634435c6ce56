<svg xmlns="http://www.w3.org/2000/svg" viewBox="20 0 60 56" stroke="#2b2033" stroke-width="3" stroke-linecap="round" stroke-linejoin="round">
  <path d="M28 8l14 9h14l14-9q5 16 2 26-4 15-23 15T26 34q-3-10 2-26Z" fill="#f29a45"/>
  <path d="M35 30q4 4 8 0M55 30q4 4 8 0M44 39q3 3 5-1 2 4 5 1" fill="none"/>
</svg>
