header {
  display: flex;
  flex-wrap: wrap;
  align-items: center;
  justify-content: space-between;
  gap: 0.4rem 0.3rem;
  padding: 0.5rem max(1rem, (100% - var(--table-width)) / 2 + 1rem);
  background: var(--pine);
  color: var(--cream);
}

h1 { flex: 1; margin: 0; white-space: nowrap; font-size: 1.45rem; color: inherit }
h1 em { font-weight: 400; color: var(--brass) }

.maps { display: flex; gap: 0.3rem; margin-right: 0.8rem }

button { border: 0; background: none; box-shadow: none; color: var(--cream); font-size: 1.1rem }
button:hover { background: #ffffff30 }

.mine {
  flex: none;
  height: 2.6rem;
  padding: 0 0.7rem;
  background: #ffffff14;
  font-size: 0.95rem;
  font-weight: 700;
}

.mine[aria-current=true] { background: var(--cream); color: var(--pine) }

@media (width < 48rem) {
  h1 { font-size: 1.2rem }
  .maps { order: 1; width: 100%; margin: 0 }
}

@media (width < 26rem) {
  .mine { width: 3rem; padding: 0; font-size: 0.85rem; line-height: 1.05; white-space: normal }
}
