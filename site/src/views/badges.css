h2 { display: flex; justify-content: space-between; align-items: baseline; font-size: 1.25rem }
.tally { font: 600 0.85rem var(--font-sans) }
ul { display: grid; grid-template-columns: repeat(4, 1fr); gap: 0.6rem; margin: 0.6rem 0 0; padding: 0 }
li { margin: 0 auto; width: 100%; max-width: 5.5rem; list-style: none }
button, svg { display: block; width: 100%; padding: 0 }
text { font-weight: 700; text-anchor: middle; dominant-baseline: central }

/* The margin leaves room for a badge to tilt. */
.knot-name {
  display: block;
  margin-top: 0.3rem;
  color: var(--ink);
  font: max(11px, 0.7rem) / 1.2 var(--font-sans);
  text-align: center;
  white-space: normal;
  overflow-wrap: normal;
}

.enamel { filter: drop-shadow(0 2px 2px #5b452255) }
.enamel text, .peaks { fill: var(--cream) }
.rim { stroke: #dfb65c; stroke-width: 5; stroke-linejoin: round }
.sun { fill: var(--gold) }

.wanted path { fill: #00000008; stroke: #c4b28e; stroke-width: 2; stroke-dasharray: 5 5 }
.wanted text { fill: #7d6e52 }

@media (prefers-reduced-motion: no-preference) {
  .enamel { animation: pin-on 0.7s cubic-bezier(0.3, 1.6, 0.5, 1); transition: rotate 0.2s }
  button:hover .enamel { rotate: -6deg }
}

@keyframes pin-on { from { transform: scale(0) rotate(-60deg) } }

/* A tablet's larger buttons push the captions down to the toasts, so there's room to scroll them clear. */
@media /* wide_touch_screen */ (width > 960px) and (pointer: coarse) {
  section { padding-bottom: 10rem }
}

/* Beside the stage, these follow the goal. The padding lets the first row's captions scroll clear of
   three toasts. With much more, a long swipe would carry the three buttons off the top. */
@media /* sideways_phone */ (560px <= width <= 960px) and (height <= 480px),
  /* squat_window */ (600px < width <= 960px) and (aspect-ratio >= 9/10) {
  section { order: 2; padding-bottom: 2.25rem }
}
