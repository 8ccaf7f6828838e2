.welcome { display: grid; align-items: center; gap: 1.5rem }
.welcome > :global(.sign-in) { width: calc(100% - 2rem) }

.pitch {
  display: grid;
  align-content: center;
  align-self: stretch;
  gap: 1.5rem;
  padding: clamp(1.5rem, 6vw, 6rem);
  background: radial-gradient(circle at 15% 10%, #a8472f, #571a28 55%, #2f0f1a);
  color: #f7e9c8;
}

.pitch :global(.brand) { color: inherit }
.tagline { margin: 0; font: 600 clamp(2rem, 4.4vw, 3.6rem) / 1.1 var(--font-heading) }
ul { max-width: 26rem; padding: 0 }
li { display: flex; gap: 1rem; margin-top: 1.25rem }
strong { display: block; font: 600 1.25rem var(--font-heading) }
.point-icon { flex: none; width: 1.5rem; height: 1.5rem }

@media (width >= 54rem) {
  .welcome { grid-template-columns: 1fr 1fr; min-height: 100dvh }
}
