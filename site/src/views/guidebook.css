.guidebook { width: min(38rem, 100vw - 1.5rem); max-width: none; background: var(--cream) }
h2 { font-size: 1.5rem; color: var(--pine) }
h3 { margin: 1rem 0 0 }
p { margin: 0.4rem 0 0 }
.keys { display: block; columns: 13rem; column-gap: 2rem; margin-top: 0.6rem }
.keys > :global(*) { break-inside: avoid }
