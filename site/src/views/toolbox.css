.toolbox { grid-area: tools; display: flex; flex-direction: column; justify-content: end; gap: 2px }
hr { margin: 0.3rem 0.6rem; border-color: var(--rule) }

button {
  display: grid;
  justify-items: center;
  gap: 1px;
  padding: 0.3rem 0 0.2rem;
  border-radius: var(--radius);
  font-size: 0.75rem;
  font-weight: 600;
  line-height: 1.2;
  white-space: nowrap;
}

button:hover:enabled { background: var(--cream) }
button[aria-pressed="true"]:enabled { background: var(--pine); color: white }
.picture { width: 1.9rem; height: 1.9rem; padding: 0.25rem; box-sizing: border-box }
.sample { padding: 0; border-radius: 6px; background: #b5cc82 }

.hint { margin: 0; padding: 0.4rem 0.5rem; background: var(--pine); color: white; text-align: center }

/* All eleven buttons have to fit down the side of the stage. */
@media /* low_window */ (max-height: 670px) {
  .picture { width: 1.5rem; height: 1.5rem }
  button { padding: 0.15rem 0 }
}

@media /* narrow */ (max-width: 960px) {
  .toolbox { display: grid; grid-template-columns: repeat(auto-fit, minmax(3.6rem, 1fr)) }
  button { font-size: 0.68rem }
  .hint { font-size: 0.78rem }
}

@media /* sideways_phone */ (560px <= width <= 960px) and (height <= 480px),
  /* squat_window */ (600px < width <= 960px) and (aspect-ratio >= 9/10) {
  .toolbox { grid-template-columns: repeat(4, 1fr) }
  hr { display: none }
  .hint { padding: 0.25rem; font-size: 0.72rem; line-height: 1rem }
}
