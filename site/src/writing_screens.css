.manuscript { max-width: 48rem }
textarea { min-height: 45vh; max-height: none; padding: 1rem; font: 1.15rem / 1.6 var(--font-heading) }
