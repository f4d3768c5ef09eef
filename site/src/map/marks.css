polyline { fill: none; stroke-linecap: round; stroke-linejoin: round }

.hint {
  stroke: var(--pine);
  stroke-width: 4;
  stroke-dasharray: 1 11;
  opacity: 0.7;
  animation: march 0.8s linear infinite;
}

@keyframes march { to { stroke-dashoffset: -12 } }

.nib { fill: #ffffff90; stroke: var(--ink); stroke-width: 2 }
.nib.down { fill: var(--red) }

.unlaid { stroke: var(--red); stroke-width: 5; stroke-dasharray: 5 9; opacity: 0.75 }

.erasable { stroke: var(--red); stroke-width: 22; opacity: 0.2 }
.doomed { opacity: 0.55 }
