.atlas {
  width: min(62rem, 100vw - 1.5rem);
  max-width: none;
  padding: 0 1rem 1rem;
  scroll-padding-block: 4rem 1.5rem;
  background: var(--cream);
}

/* It's several screens long, so Close stays in view. */
header { position: sticky; top: 0; z-index: 1; margin: 0; padding-block: 0.6rem; background: var(--cream) }
h2 { font-size: 1.35rem; color: var(--pine) }

ul { display: grid; grid-template-columns: repeat(auto-fill, minmax(8.5rem, 1fr)); gap: 0.6rem; margin: 0; padding: 0 }

.knot {
  position: relative;
  display: flex;
  flex-direction: column;
  gap: 0.25rem;
  margin: 0;
  padding: 0.6rem;
  border: 2px dashed #c4b28e;
  border-radius: var(--radius);
  color: #6b5e46;
}

.found { border: 2px solid var(--brick); background: white; color: var(--brick) }

h3 { margin: 0.25rem 0 0; color: var(--ink); font: 700 1rem / 1.15 var(--font-heading) }
p { margin: 0; font-size: 0.85rem; line-height: 1.3 }
.facts { color: var(--ink) }
.state { display: flex; align-items: center; gap: 0.25rem; margin-top: auto; font-weight: 600 }

/* All of a found card is its button. */
.found button { position: static }
.found button::after { content: ""; position: absolute; inset: 0 }

.goal {
  display: grid;
  grid-template-columns: 7.5rem 1fr auto;
  gap: 0.25rem 0.75rem;
  align-items: start;
  padding: 0.6rem 0.25rem 0.6rem 0.6rem;
  border: 2px dashed #c4b28e;
  border-radius: 14px;
  background: var(--cream);
  color: #6b5e46;
}

.goal h3, .advice { margin-block: 0.15rem }

/* On a sideways phone, a whole card fits under the heading. */
@media /* sideways_phone */ (560px <= width <= 960px) and (height <= 480px) {
  header { padding-block: 0.25rem }
  .knot :global(svg.diagram) { height: 6rem }
}

/* There and in a squat window, the goal doesn't push the buttons out of view. */
@media /* sideways_phone */ (560px <= width <= 960px) and (height <= 480px),
  /* squat_window */ (600px < width <= 960px) and (aspect-ratio >= 9/10) {
  .goal { order: 1; grid-template-columns: 5.5rem 1fr auto; column-gap: 0.5rem; padding-block: 0.3rem }
  .goal p { font-size: 0.72rem }
  .goal h3 { font-size: 0.9rem }
}
