.my-maps { width: min(44rem, 100% - 1.5rem); max-width: none; background: var(--cream) }

header { display: flex; align-items: center; gap: 0.5rem }
h2 { flex: 1; margin: 0; font-size: 1.5rem }
h2 small { font: 0.9rem var(--font-sans); white-space: nowrap }

ul {
  display: grid;
  grid-template-columns: repeat(auto-fill, minmax(min(18rem, 100%), 1fr));
  gap: 0.4rem 1rem;
  padding: 0;
  outline: none;
  list-style: none;
}

li { display: flex; align-items: center; margin: 0 }

.open {
  display: flex;
  flex: 1;
  align-items: center;
  justify-content: start;
  gap: 0.7rem;
  min-width: 0;
  padding: 0.35rem;
  border-radius: 8px;
  text-align: left;
}

.open:hover, .open[aria-current=true] { background: var(--paper) }
strong { display: block; font: 700 1.05rem/1.2 var(--font-heading); overflow-wrap: anywhere }
small { color: var(--faded-ink) }
