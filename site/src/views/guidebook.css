.guidebook { width: min(38rem, 100vw - 1.5rem); max-width: none; background: var(--cream) }
h2 { font-size: 1.5rem; color: var(--pine) }
h3 { margin: 1rem 0 0 }
p { margin: 0.4rem 0 0 }
.keys { display: block; columns: 13rem; column-gap: 2rem; margin-top: 0.6rem }
.keys > :global(*) { break-inside: avoid }

/* On a sideways phone, it's several screens long, so Close stays in view. */
@media /* sideways_phone */ (560px <= width <= 960px) and (height <= 480px) {
  .guidebook { padding-top: 0 }
  header { position: sticky; top: 0; padding-top: 0.5rem; background: var(--cream) }
}
