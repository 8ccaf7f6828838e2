/* The reader's choice of size is only for the story. */
.tools, .locked, .neighbors { font-size: var(--font-size) }

.tools > :global(.back-link) { margin-inline-end: auto }
.locked h2 { display: flex; align-items: center; gap: 0.6rem }
.neighbors { margin-top: 2.5rem; padding-top: 1.25rem; border-top: 1px solid var(--border) }
.neighbors a { max-width: 100%; min-height: 2.75rem; white-space: normal }
