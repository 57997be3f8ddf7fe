main {
  display: grid;
  grid-template:
    "tools stage panel" auto
    / 4.75rem minmax(0, max(32rem, (100dvh - 4.25rem) * 12 / 11)) minmax(19rem, 22rem);
  gap: 1rem;
  place-content: center;
  min-height: 100dvh;
  padding: 1rem;
  background: var(--paper);
}

.stage {
  grid-area: stage;
  container-type: inline-size;
  position: relative;
  align-self: start;
  overflow: hidden;
  border-radius: 14px;
  box-shadow: 0 0 0 1px var(--rule), 0 8px 24px #5b452226;
  user-select: none;
}

.invitation {
  position: absolute;
  inset: 9cqw 0 auto;
  color: #1d3f52;
  font: italic 3.6cqw / 1.25 var(--font-heading);
  text-align: center;
}

/* The panel is as tall as the stage, and scrolls if it has more to show. */
.panel {
  grid-area: panel;
  display: flex;
  flex-direction: column;
  gap: 1rem;
  contain: size;
  overflow-y: auto;
  padding: 0 0.25rem;
}

.row > :global(button) { background: var(--cream); box-shadow: inset 0 0 0 1px var(--rule) }
.row > :global(button:hover) { background: white }

h1 { font-size: 1.9rem; line-height: 1.05; color: var(--pine) }
header p { margin-top: 0.4rem }

@media (max-width: 960px) {
  main {
    grid-template: "title" "stage" "tools" / minmax(0, 44rem);
    align-content: start;
    gap: 0.75rem;
    padding: 0.75rem 0.5rem 2rem;
  }

  .panel { display: contents }
  header { grid-area: title }
  h1 { font-size: 1.4rem }
}
