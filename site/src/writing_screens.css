form { max-width: 48rem }
textarea { min-height: 45vh; max-height: 55vh; padding: 1rem; font: 1.15rem / 1.6 var(--font-heading) }
