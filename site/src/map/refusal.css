.refused {
  fill: none;
  stroke: var(--red);
  stroke-width: 7;
  stroke-dasharray: 5 4;
  stroke-linejoin: round;
  opacity: 0.75;
}

.culprit { fill: var(--red); stroke: white; stroke-width: 2; stroke-linecap: round }

.complaint {
  position: absolute;
  margin: 0;
  padding: 0.3rem 0.7rem;
  border-radius: 1rem;
  background: var(--ink);
  color: var(--cream);
  font-size: 0.85rem;
  white-space: nowrap;
  pointer-events: none;
  transform: translateY(-3.2rem);
}

.complaint.below { transform: translateY(1.4rem) }
