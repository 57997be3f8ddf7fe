.land { display: block; width: 100%; background: #b5cc82 }
.field { fill: #bcd28a }
