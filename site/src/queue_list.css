.queued { display: flex; flex: 1; align-items: center; min-width: 0; padding-block: 0.35rem }
.ordinal { flex: none; min-width: 2rem; padding-inline-end: 0.5rem; color: var(--muted-foreground); font: 1.3rem var(--font-heading) }
.heading { flex: 1; min-width: 0 }
.heading a { color: inherit; font: 600 1.15rem var(--font-heading); text-decoration: none }
.heading a:hover { text-decoration: underline }
