.signpost { padding: 1rem; border: 1px solid var(--rule); border-radius: 14px; background: var(--cream) }

.reading { display: flex; flex-wrap: wrap; gap: 0.6rem 1rem; align-items: center }
.reading > :last-child { flex: 1 1 9rem }
h2 { font-size: 1.25rem; line-height: 1.15 }
.explanation { margin-top: 0.3rem; line-height: 1.35 }

.roundel { display: flex; flex-direction: column-reverse; align-items: center; gap: 0.3rem }
.roundel span { font-size: 0.65rem; font-weight: 700; letter-spacing: 0.08em; text-transform: uppercase }

.determinant {
  display: grid;
  place-items: center;
  min-width: 5.5rem;
  height: 5.5rem;
  padding: 0 0.5rem;
  border: 0.6rem solid var(--brick);
  border-radius: 3rem;
  background: white;
  font-size: 2.1rem;
}

.determinant.long { font-size: 1.4rem }

.figures {
  display: flex;
  flex-wrap: wrap;
  justify-content: space-between;
  column-gap: 0.4rem;
  margin: 0.8rem 0 0;
  padding: 0.6rem 0 0;
  border-top: 2px dashed var(--rule);
  font-size: 0.92em;
  font-weight: 600;
  list-style: none;
}

.figures li { margin: 0 }
.aside { margin-top: 0.4rem; color: var(--muted-foreground) }
.choice { display: flex; flex-wrap: wrap; gap: 0.3rem; margin-top: 0.7rem }
.choice [aria-pressed="true"] { background: var(--pine); color: white }

@media (prefers-reduced-motion: no-preference) {
  .determinant { animation: flip-up 0.45s ease-out }
}

@keyframes flip-up { from { transform: rotateY(90deg) } }

@media /* upright_phone */ (width <= 600px) and (aspect-ratio <= 3/5) {
  .signpost { padding: 0.6rem 0.75rem }
  .reading { align-items: start }
  .determinant { min-width: 4.5rem; height: 4.5rem; border-width: 0.5rem; font-size: 1.8rem }
  h2 { margin-top: 0 }
}

@media /* sideways_phone */ (560px <= width <= 960px) and (height <= 480px),
  /* squat_window */ (600px < width <= 960px) and (aspect-ratio >= 9/10) {
  .signpost { padding: 0.5rem; font-size: 0.78rem }
  .reading { flex-wrap: nowrap; gap: 0.6rem; align-items: start }
  h2 { font-size: 1rem }
  .roundel span { font-size: 0.6rem; letter-spacing: 0 }
  .determinant { min-width: 3.5rem; height: 3.5rem; border-width: 0.4rem; font-size: 1.4rem }
  .determinant.long { padding: 0 0.25rem; font-size: 0.85rem }
  .figures { margin-top: 0.4rem; padding-top: 0.3rem }
}
