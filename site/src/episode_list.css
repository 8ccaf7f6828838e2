.episodes > li { padding-inline: 0.75rem }
.episodes div a { color: inherit; font: 600 1.1rem var(--font-heading); text-decoration: none }
.episodes div a:hover { text-decoration: underline }
.ordinal { flex: none; min-width: 1.75rem; color: var(--muted-foreground); font: 1.3rem var(--font-heading); text-align: center }
