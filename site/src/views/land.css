.land { display: block; width: 100%; background: #b5cc82; cursor: crosshair; touch-action: none }

/* The tiles come and go under the pointer, so only the map itself hears it. */
.land > :global(*) { pointer-events: none }

.field { fill: #bcd28a }
.twist-spot { fill: #ffffff30; stroke: white; stroke-width: 5; stroke-dasharray: 12 8.2 }
