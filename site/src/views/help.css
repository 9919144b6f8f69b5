.help {
  width: 38rem;
  max-width: calc(100vw - 2rem);
}

h2 { outline: none }
p, ul { margin-block: 0.6rem }
button { margin-top: 1rem }

.help :global(dl.shortcuts) {
  display: block;
  columns: 15rem;
  column-gap: 2rem;
}
