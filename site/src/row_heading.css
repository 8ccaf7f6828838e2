.ordinal { color: var(--muted-foreground); font: 1.3rem var(--font-heading) }
.heading a { color: inherit; font: 600 1.15rem var(--font-heading); text-decoration: none }
.heading a:hover { text-decoration: underline }
