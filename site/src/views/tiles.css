.verge, .surface, .markings { fill: none }
.verge { stroke: #b08f5a; stroke-width: 40 }
.surface { stroke: #e6cd9a; stroke-width: 33; transition: stroke 0.5s }
.markings { stroke: #c7a972; stroke-width: 3; stroke-dasharray: 12 13; stroke-dashoffset: -6.5 }
.paved .verge { stroke: #f7efd9 }
.paved .surface { stroke: #565b66 }
.paved .markings { stroke: var(--gold) }

.shade { fill: #1b1f2655 }
.girder { fill: var(--brick); stroke: #7d281a; stroke-width: 2; stroke-linejoin: round }
.truss { fill: none; stroke: #ffe3c4; stroke-width: 1.8; stroke-linejoin: round }

.mound { fill: #55834a }
.mound-top { fill: #74a058 }
.mouth { fill: #1d1f24; stroke: #ddd5c2; stroke-width: 5 }

.barrier rect { fill: white; stroke: #7d281a; stroke-width: 1.5 }
.barrier path { stroke: #d6402a; stroke-width: 9; stroke-dasharray: 8 }
