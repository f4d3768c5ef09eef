.verdict {
  display: grid;
  align-content: center;
  justify-items: start;
  gap: 0.3rem;
  width: 20rem;
  min-height: 8.4rem;
  margin: 0.5rem;
  padding: 0.6rem 0.9rem;
  border: 2px dashed #b7a67f;
  border-radius: 8px;
  background: var(--cream);
  animation: arrive 0.35s ease-out;
}

.verdict.won { border-color: var(--brass); background: var(--pine); color: var(--cream) }
@keyframes arrive { from { opacity: 0; scale: 0.85 } }

h3 { margin: 0; font-size: 1.3rem; color: inherit }
.won h3 { color: var(--brass) }
p { margin: 0; font-size: 0.88rem; line-height: 1.3 }
.stamps { color: var(--brass) }
.missed { color: var(--red); font-weight: 600 }

@media (width < 40rem) {
  .verdict { width: auto; min-height: 0 }
}
