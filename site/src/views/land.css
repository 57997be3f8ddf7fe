.land { display: block; width: 100%; background: #b5cc82; cursor: crosshair; touch-action: none }

/* The tiles come and go under the pointer, so only the map itself hears it. */
.land > :global(*) { pointer-events: none }

.field { fill: #bcd28a }
.twist-spot { fill: #ffffff30; stroke: white; stroke-width: 5; stroke-dasharray: 12 8.2 }
.cursor { fill: none; stroke-width: 6 }
.land:focus { outline: none }
.land:focus-visible .cursor { stroke: var(--ink) }

.gap circle { fill: var(--cream) }
.gap path { stroke: var(--pine); stroke-width: 5; stroke-linecap: round }

@media (prefers-reduced-motion: no-preference) {
  .gap circle { animation: beckon 0.8s ease-in-out 8 alternate }
}

@keyframes beckon { to { transform: scale(1.3) } }
