.piece { fill: none; stroke: var(--pine); stroke-width: 1.2; stroke-dasharray: 3 5; opacity: 0.6 }

.held { fill: #ffffff40; stroke: var(--pine); stroke-width: 3; stroke-linecap: round }
.lake { fill: #7dbdd160 }
.crag { fill: #847e7650 }
.faulty { fill: #c0342a30; stroke: var(--red) }

.handle { fill: var(--brass); cursor: ew-resize }

text {
  font: 700 15px var(--font-sans);
  text-anchor: middle;
  fill: var(--cream);
  stroke-width: 6;
  stroke-linejoin: round;
  paint-order: stroke;
}

@media (width < 40rem) {
  text { font-size: 24px }
}
