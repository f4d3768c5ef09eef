.switch { fill: #ffd23f; stroke: var(--ink); stroke-width: 1.6; stroke-linejoin: round }
.switch circle { cursor: pointer }

polyline { fill: none; stroke-linecap: round }
.edge { stroke-width: 7.5 }
.shaft { stroke: #ffd23f; stroke-width: 4.5 }

.hinted { fill: var(--pine); stroke: var(--cream); stroke-width: 1.6; stroke-linejoin: round }
.hinted .shaft { stroke: var(--pine) }

.arrow { animation: flip 0.3s }
@keyframes flip { from { opacity: 0 } }
