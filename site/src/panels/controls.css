.controls { display: grid; grid-template-columns: auto 1fr 1fr; gap: 0.45rem }
.controls > button { padding-inline: 0.4rem }

.primary {
  grid-column: 1 / -1;
  min-height: 3rem;
  font: 700 1.2rem var(--font-heading);
}
