/* layouts.stet lists the media queries of every sheet, by the names that they're given here. */
main {
  display: grid;
  grid-template:
    "tools stage panel" auto
    / 4.75rem minmax(0, max(32rem, (100dvh - 4.25rem) * 12 / 11)) minmax(19rem, 22rem);
  gap: 1rem;
  place-content: center;
  min-height: 100dvh;
  padding: 1rem;
  background: var(--paper);
}

.stage {
  grid-area: stage;
  container-type: inline-size;
  position: relative;
  align-self: start;
  overflow: hidden;
  border-radius: 14px;
  box-shadow: 0 0 0 1px var(--rule), 0 8px 24px #5b452226;
  user-select: none;
}

.invitation {
  position: absolute;
  inset: 9cqw 0 auto;
  color: #1d3f52;
  font: italic 3.6cqw / 1.25 var(--font-heading);
  text-align: center;
}

/* The panel is as tall as the stage, and scrolls if it has more to show. */
.panel {
  grid-area: panel;
  display: flex;
  flex-direction: column;
  gap: 1rem;
  contain: size;
  overflow-y: auto;
  padding: 0 0.25rem;
}

.row { --gap: 0.375rem }
.row > :global(button) { padding-inline: 0.6rem; background: var(--cream); box-shadow: inset 0 0 0 1px var(--rule) }
.row > :global(button:hover) { background: white }

h1 { font-size: 1.9rem; line-height: 1.05; color: var(--pine) }
header p { margin-top: 0.4rem }

@media /* narrow */ (max-width: 960px) {
  main {
    grid-template: "title" "stage" "tools" / minmax(0, 44rem);
    align-content: start;
    gap: 0.75rem;
    padding: 0.75rem 0.5rem 2rem;
  }

  .panel { display: contents }
  header { grid-area: title }
  h1 { font-size: 1.4rem }
}

/* An upright phone has a taller sky, so the rest is packed closer. */
@media /* upright_phone */ (width <= 600px) and (aspect-ratio <= 3/5) {
  main { gap: 0.5rem; padding-top: 0.5rem }
  h1, header p { margin: 0 }
}

/* In a tall window, the stage leaves room under it for the tools and the signpost's number. */
@media /* tall_window */ (600px < width <= 960px) and (aspect-ratio < 9/10) {
  .stage { justify-self: center; width: min(100%, (100svh - 23rem) * 12 / 11) }
}

/* Two toasts fit over the title. At the bottom, they'd cover the tools or the signpost's number. */
@media /* upright_phone */ (width <= 600px) and (aspect-ratio <= 3/5),
  /* slim_phone */ (width <= 430px) and (height > 480px),
  /* tall_window */ (600px < width <= 960px) and (aspect-ratio < 9/10) {
  main:not(:has(:global(dialog))) :global(.toasts) { --toasts-inset: 0 0.5rem auto; width: auto }
  main :global(.toast) { min-height: 0; margin: 0.15rem 0 0; padding: 0 0 0 0.5rem; font-size: 0.8rem }
  main :global(.toast button) { min-height: 0; height: 1.6rem; margin: 0 }
}

/* On a sideways phone or in a squat window, the stage stays put, while the rest scrolls beside it. */
@media /* sideways_phone */ (560px <= width <= 960px) and (height <= 480px),
  /* squat_window */ (600px < width <= 960px) and (aspect-ratio >= 9/10) {
  main {
    --stage-width: min((100svh - 2.25rem) * 12 / 11, 100vw - 17rem);

    grid-template: "stage tools" auto "stage panel" 1fr / var(--stage-width) minmax(0, 1fr);
    gap: 0.375rem 0.5rem;
    padding: 0.375rem;
  }

  .stage { position: sticky; top: 0.375rem }
  .panel { display: flex; gap: 0.375rem; contain: none; overflow: visible; padding: 0 }
  .row { --gap: 0.25rem }
  .books { flex: auto }
  .row > :global(button) { flex: auto; gap: 0.2rem; padding-inline: 0.25rem; font-size: 0.8rem }
  h1 { margin: 0; font-size: 1.05rem }
  header p { display: none }

  /* Three toasts fit under the signpost's number, clear of the map. */
  main :global(.toasts) {
    --toasts-inset: auto 0.375rem 0.375rem auto;

    width: calc(100% - var(--stage-width) - 1.25rem);
  }

  main :global(.toast) { min-height: 0; gap: 0; padding: 0 0 0 0.5rem; font-size: 0.7rem }
  main :global(.toast button) { min-height: 0; height: 1.6rem; margin: 0 }
}
