.introduction { --cover-width: 10rem; display: flex; gap: 2rem; padding-bottom: 1.25rem }
.introduction > div { display: grid; align-content: center; gap: 0.4rem; min-width: 0 }
h1, p { margin: 0 }
.introduction .row { margin-top: 0.6rem }
.blurb { max-width: 44rem; white-space: pre-line }

.contents, .lists { display: grid; grid-template-columns: minmax(0, 1fr); gap: 2rem; align-items: start }

@media (width >= 60rem) {
  .contents { grid-template-columns: minmax(0, 1fr) 19rem; gap: 3rem; margin-top: 1rem }
  .contents > :global(aside) { order: 1; position: sticky; top: 5rem }
}

@media (width < 40rem) {
  .introduction { --cover-width: 5.5rem; gap: 1rem }
  h1 { font-size: 1.6rem }

  /* The passes scroll sideways, so that they don't push the episodes out of sight. */
  .contents :global(.tickets) { grid: auto / auto-flow minmax(19rem, 1fr); overflow-x: auto }
}
