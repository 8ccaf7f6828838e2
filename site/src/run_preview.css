.steps { max-height: 42vh; overflow-y: auto; text-align: start }
.episode-title { align-self: center; font: 600 1.05rem var(--font-heading) }

.pass {
  display: grid;
  flex: none;
  min-width: 14.5rem;
  padding: 0.3rem 0.7rem;
  border-inline-start: 3px solid var(--ink);
  border-radius: 4px;
  background: color-mix(in srgb, var(--ink) 13%, var(--card));
  font-size: 0.875rem;
}

.pass strong { color: var(--ink) }
button.primary { width: 100%; min-height: 2.75rem }

@media (width < 40rem) {
  .steps > li { display: grid; gap: 0.3rem }
}
