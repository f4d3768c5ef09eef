.grass { fill: var(--grass) }
.beach { fill: none; stroke: var(--beach); stroke-width: 12 }
.water { fill: var(--depths); fill-rule: evenodd; stroke: var(--shallows); stroke-width: 20 }
.ripple { fill: none; stroke: #c4e6ec; stroke-width: 1.5; stroke-linecap: round }

.tree, .building { transition: transform 0.35s ease-out }
.felled { transform: scale(0) }

.green { fill: #f3efcf; stroke-width: 1.5; stroke-dasharray: 4 5; transition: fill 0.3s }
.green.visited { fill: #ffe38f; stroke-width: 2.5; stroke-dasharray: none }

.name {
  font: italic 700 15px var(--font-heading);
  text-anchor: middle;
  fill: #33402b;
  stroke: #f7f5df;
  stroke-width: 4;
  stroke-linejoin: round;
  paint-order: stroke;
}

@media (width < 40rem) {
  .name { font-size: 24px }
}
