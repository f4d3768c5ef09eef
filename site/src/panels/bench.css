.bench {
  position: relative;
  display: grid;
  flex: 1;
  grid-template-columns: 13rem 15rem minmax(0, 1fr);
  align-items: start;
  gap: 0.7rem 1.5rem;
  padding: 0.5rem 1.1rem;
}

label { gap: 0.1rem; margin: 0; color: var(--muted-foreground); font-size: 0.78rem }
input, select { width: 100%; min-width: 0; background-color: var(--cream); color: var(--ink); font-size: 1rem }

.settings { display: grid; grid-template-columns: 1fr 1fr; gap: 0.3rem 0.5rem }
.title { grid-column: 1 / -1 }

.palette { display: grid; grid-template-columns: 1fr 1fr; gap: 0.4rem; align-self: stretch }
.palette button {
  flex-direction: column;
  gap: 0.15rem;
  height: auto;
  padding: 0.3rem;
  font-size: 0.85rem;
}

.inspector { display: grid; gap: 0.3rem; padding-top: 1.25rem }
form { display: flex; flex-flow: row wrap; align-items: end; gap: 0.4rem; max-width: none; margin: 0 }
form > button { align-self: end }
.meters { width: 5rem }
.segmented span { display: flex }

.objection {
  position: absolute;
  top: 0.3rem;
  right: 1.1rem;
  margin: 0;
  color: #9c2119;
  font-size: 0.85rem;
  font-weight: 600;
}

.modes { display: grid; grid-template-columns: 1fr 1fr; width: 100% }

@media (width < 62rem) {
  .bench { grid-template-columns: 1fr 1fr }
  .inspector { grid-column: 1 / -1; padding: 0 }
  .objection { position: static; grid-column: 1 / -1 }
}

@media (width < 30rem) {
  .bench { grid-template-columns: minmax(0, 1fr) }
  .palette { grid-template-columns: repeat(4, 1fr); order: -1 }
  .palette button { white-space: normal }
  .settings { order: 1 }
}
