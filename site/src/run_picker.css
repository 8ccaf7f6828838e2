.run-bar {
  position: sticky;
  bottom: 1rem;
  display: flex;
  align-items: center;
  gap: 0.5rem;
  padding: 0.75rem 1rem;
  border: 1px solid var(--primary);
  border-radius: var(--radius);
  background: var(--card);
  box-shadow: 0 8px 24px -8px #0006;
}

.run-bar p { flex: 1; margin: 0 }

/* On a phone, the bar has to clear the links along the bottom. */
@media (width < 48rem) {
  .run-bar { bottom: 4.75rem }
}
