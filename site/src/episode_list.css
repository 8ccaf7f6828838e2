.episodes { padding: 0; border-top: 1px solid var(--border); list-style: none }

.episodes > li {
  display: grid;
  grid-template-columns: 2rem minmax(0, 1fr) auto 2.5rem;
  align-items: center;
  gap: 0.25rem 0.75rem;
  margin: 0;
  padding: 0.7rem 0.5rem;
  border-bottom: 1px solid var(--border);
}

.picked { background: color-mix(in srgb, var(--primary) 8%, transparent) }
.control { display: grid; place-content: center; min-height: 2.5rem; cursor: pointer }
.control input { width: 1.25rem; height: 1.25rem; margin: 0 }

.episodes :global(.ordinal) { text-align: center; white-space: nowrap }

.availability {
  display: grid;
  grid-template-columns: 1fr auto;
  place-items: center end;
  gap: 0 0.4rem;
  color: var(--ink, var(--muted-foreground));
  font-size: 0.875rem;
}

.availability.open { color: var(--foreground) }
.availability small { grid-column: 1 / -1; color: var(--muted-foreground) }

.coming { display: grid; grid-template-columns: 2rem minmax(0, 1fr); place-items: center; gap: 0.75rem; padding-inline: 0.5rem }
.coming > div { justify-self: start }

@media (width < 40rem) {
  .episodes > li { grid-template-columns: 1.5rem minmax(0, 1fr) 2.5rem }
  .coming { grid-template-columns: 1.5rem minmax(0, 1fr) }
  .episodes :global(.ordinal), .control { grid-row: 1 / 3 }
  .control { grid-column: 3 }
  .availability { grid-area: 2 / 2; grid-template-columns: auto 1fr; justify-items: start }
}
