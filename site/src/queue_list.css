.queued { display: flex; flex: 1; align-items: center; min-width: 0; padding-block: 0.35rem }
.queued > :global(.ordinal) { flex: none; min-width: 2rem; padding-inline-end: 0.5rem }
.queued > :global(.heading) { flex: 1; min-width: 0 }
