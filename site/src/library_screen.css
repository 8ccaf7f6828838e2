.shelf {
  display: grid;
  grid-template-columns: repeat(auto-fill, minmax(min(100%, 25rem), 1fr));
  gap: 1.25rem;
  padding: 0;
  list-style: none;
}

.shelf > li { position: relative; display: flex; gap: 1.25rem; padding: 1.25rem }
.shelf > li:hover { border-color: var(--primary) }
.shelf > li > div { display: flex; flex: 1; flex-direction: column; gap: 0.35rem; min-width: 0 }

h3, p { margin: 0 }
h3 { font-size: 1.4rem }
h3 a { color: inherit; text-decoration: none }

/* The title's link covers its whole card. */
h3 a::after { content: ""; position: absolute; inset: 0 }

.blurb { display: -webkit-box; -webkit-box-orient: vertical; -webkit-line-clamp: 3; overflow: hidden }

.coming, .sample { display: flex; align-items: center; gap: 0.35rem }

.standing { --gap: 0.4rem; margin-top: auto; padding-top: 0.5rem }
.standing progress { flex-basis: 100%; height: 4px }
.standing .free { display: flex; align-items: center; gap: 0.35rem; color: var(--ink); font-weight: 600 }

@media (width < 40rem) {
  .shelf { --cover-width: 5.5rem }
}
