.diagram { display: block; width: 100%; aspect-ratio: 1 }
path { fill: none; stroke: currentColor; stroke-width: 20; stroke-linecap: round }
.under { stroke-dasharray: 12 76 }
