.legend span { padding-inline: 0.4rem 0.5rem; border-inline-start: 0.7rem solid var(--ink); font-size: 0.875rem; line-height: 1 }
.readership { max-height: 50vh; margin: 0; padding: 0; overflow-y: auto }
li { display: grid; grid-template-columns: 3.2rem 1fr 2.5rem; align-items: center; gap: 0.5rem; margin: 0 0 0.3rem }
.bar { display: flex; height: 0.6rem; border-radius: 2px; background: var(--muted); overflow: hidden }
.bar span { background: var(--ink) }
