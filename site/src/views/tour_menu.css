span { padding-block: 0.35rem }

/* On a sideways phone, there may only be room for three rows. */
@media /* sideways_phone */ (560px <= width <= 960px) and (height <= 480px) {
  :global([role="menu"]) { display: grid; grid: repeat(3, auto) / auto-flow max-content }
  span { padding-block: 0.15rem; font-size: 0.85rem; line-height: 1.2 }
}
