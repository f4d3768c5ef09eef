path { fill: none; stroke-linecap: round; stroke-linejoin: round }
.beach { stroke: var(--beach); stroke-width: 12 }
.depths { fill: var(--depths) }
.shallows { stroke: var(--shallows); stroke-width: 20 }
