.story { font: 1em / 1.7 var(--font-heading) }
p { margin-block: 0 1em }
p:first-child::first-letter { initial-letter: 2; margin-inline-end: 0.35em; color: var(--primary-text) }
hr { width: 4em; margin: 2em auto; border-color: var(--muted-foreground) }
