.goals {
  display: grid;
  flex: 1;
  grid-template-columns: 1fr 1fr 1.9fr;
  gap: 0.9rem 1.25rem;
  margin: 0;
  padding: 0.8rem 1.1rem;
  list-style: none;
}

.goal { display: flex; align-items: start; gap: 0.8rem; margin: 0 }
h3 { margin: 0; font-size: 1.15rem }
p { margin: 0; font-size: 0.88rem; line-height: 1.35 }

.stamp {
  display: grid;
  flex: none;
  place-items: center;
  width: 3.5rem;
  height: 4.3rem;
  border: 2px dashed #a8966f;
  color: #94835f;
  font-size: 1.5rem;
}

.earned .stamp {
  border: 4px solid white;
  outline: 4px dotted white;
  outline-offset: -2px;
  color: white;
  rotate: -4deg;
}

.earned .tour { background: var(--red) }
.earned .thrift { background: #3c8031 }
.earned .wish { background: #2471a3 }

ol { display: flex; flex-wrap: wrap; gap: 0.25rem; margin: 0.35rem 0 0; padding: 0 }

ol li {
  margin: 0;
  padding: 0.05rem 0.4rem;
  border-bottom: 3px solid;
  border-radius: 2px;
  background: white;
  font-size: 0.76rem;
  list-style: decimal inside;
}

@media (width < 56rem) {
  .goals { grid-template-columns: 1fr }
}
