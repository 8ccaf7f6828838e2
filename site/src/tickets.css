.ticket {
  --stub: 3.25rem;
  display: flex;
  border-radius: var(--radius);
  background: color-mix(in srgb, var(--ink) 13%, var(--card));

  /* These cut the notches at each end of the perforation. */
  mask:
    radial-gradient(circle at var(--stub) 0, transparent 6px, black 6.5px) top / 100% 51% no-repeat,
    radial-gradient(circle at var(--stub) 100%, transparent 6px, black 6.5px) bottom / 100% 51% no-repeat;
}

.ticket.waiting { --ink: var(--muted-foreground) }

.stub {
  display: grid;
  flex: none;
  place-items: center;
  width: calc(var(--stub) + 1px);
  border-right: 2px dotted color-mix(in srgb, var(--ink) 45%, transparent);
  color: var(--ink);
  font-size: 1.25rem;
}

.ticket > div { display: grid; align-content: center; gap: 0.1rem; padding: 0.8rem 1rem }
strong { color: var(--ink); font: 700 1.15rem var(--font-heading) }
q { margin-top: 0.2rem; font: italic 1rem var(--font-heading) }
