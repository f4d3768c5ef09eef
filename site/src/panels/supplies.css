.supplies {
  display: grid;
  grid-template-columns: repeat(3, 1fr);
  gap: 0;
  margin: 0;
  padding: 0.45rem 0;
  border-radius: 10px;
  background: var(--cream);
  text-align: center;
}

div + div { border-left: 1px dashed #d5c7a6 }
dt { color: var(--faded-ink); font-size: 0.78rem }
dd { margin: 0; font: 700 1.35rem var(--font-heading); font-variant-numeric: lining-nums tabular-nums }

.caution { margin: 0; padding-left: 0.6rem; border-left: 4px dashed var(--red); font-size: 0.85rem }
