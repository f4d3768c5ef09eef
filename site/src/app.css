.page {
  --secondary: var(--cream);
  --muted: #e4d7b9;
  --muted-foreground: #5f5343;
  min-height: 100dvh;
  background: var(--paper);
  color: var(--ink);
}

.table {
  display: grid;
  grid-template: "map briefing" auto "map desk" 1fr "strip strip" auto / minmax(0, 1fr) 18.5rem;
  gap: 0.75rem 1.25rem;
  max-width: var(--table-width);
  margin: 0 auto;
  padding: 0.9rem 1rem 0.5rem;
}

.briefing { grid-area: briefing }
.briefing h2 { margin: 0 0 0.2rem; font-size: 1.5rem; overflow-wrap: anywhere }
.briefing p { margin: 0; color: var(--ink) }

.desk { grid-area: desk; display: flex; flex-direction: column; gap: 0.7rem }

.frame {
  grid-area: map;
  align-self: start;
  overflow: hidden;
  border: 5px solid var(--cream);
  border-radius: 12px;
  background: var(--cream);
  box-shadow: var(--lift);
}

@media (width < 56rem) {
  .table { grid-template: "briefing" "map" "desk" "strip" / minmax(0, 1fr); padding-inline: 0.5rem }

  /* A finger on the map draws, so a phone on its side needs room beside the map to scroll by. */
  .frame { justify-self: center; width: min(100%, 152svh) }
}
