<svg xmlns="http://www.w3.org/2000/svg" viewBox="0 0 32 32">
  <path d="M6 27V12a10 10 0 0 1 20 0v15h4v4H2v-4z" fill="#35594a"/>
  <path d="m11 16 4 4 6-8" fill="none" stroke="#fffdf7" stroke-width="3"/>
</svg>
