.flight, .grip { position: absolute; top: 0; left: 0; width: 100% }

/* The cord passes over the map, where the player may go on building. */
.flight { pointer-events: none; will-change: transform }
.grip { cursor: grab; touch-action: pan-y }
.grip:active { cursor: grabbing }
.grip:focus-visible { outline: 3px solid var(--ink); outline-offset: -3px; border-radius: 14px }

.caption, button { position: absolute; top: 0.6rem; margin: 0 }
.caption { left: 0.9rem; color: #1d3f52; font-weight: 600; line-height: 1.8rem; pointer-events: none }
button { right: 0.6rem }

/* Over a small sky, the caption wraps and both shrink, to leave the middle to the cord. */
@media /* phone_width */ (max-width: 600px),
  /* middling_height */ (width <= 960px) and (480px < height < 800px) {
  .caption { max-width: 4.5rem; font-size: 0.7rem; line-height: 1.2 }
  button { font-size: 0.7rem }
}

/* On a sideways phone or in a squat window, these keep to the corners, where the cord never reaches. */
@media /* sideways_phone */ (560px <= width <= 960px) and (height <= 480px),
  /* squat_window */ (600px < width <= 960px) and (aspect-ratio >= 9/10) {
  .caption { top: 0.4rem; left: 0.5rem; max-width: 4.5rem; font-size: 0.7rem; line-height: 1.2 }
  button { top: 0.25rem; right: 0.25rem; gap: 0.15rem; padding: 0 0.25rem; font-size: 0.65rem }
}
