.tools { display: grid; grid-template-columns: repeat(5, 1fr); gap: 0.35rem }

button {
  flex-direction: column;
  gap: 0.15rem;
  height: auto;
  padding: 0.45rem 0 0.3rem;
  font-size: 0.78rem;
}

button[aria-pressed=true] { background: var(--pine); color: var(--cream) }
