.ingredient { display: grid; grid-template-columns: minmax(0, 1fr) 6rem auto; gap: .5rem; align-items: start }
.ingredient :global(input) { width: 100% }
