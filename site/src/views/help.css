.help { width: min(40rem, 100% - 2rem); max-width: none }
header { display: flex; align-items: center; justify-content: space-between }
p { color: var(--muted-foreground) }
strong { color: var(--sunlight) }
.keys { display: block; columns: 15rem; column-gap: 2rem }
.help :global(.keys > *) { break-inside: avoid }
