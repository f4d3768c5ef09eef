.outlet {
  display: grid;
  gap: 0.5rem;
  padding: 0.6rem 0.8rem;
  border: 2px dashed #b7a67f;
  border-radius: 10px;
}

.outlet p { margin: 0; font-size: 0.88rem; line-height: 1.35 }

.send { background: var(--pine); color: var(--cream); font: 700 1.1rem var(--font-heading) }
.send:hover { background: #37705d }

.share { width: min(36rem, 100% - 1.5rem); max-width: none; background: var(--cream) }
h2 { font-size: 1.5rem }
textarea { width: 100%; height: 8rem; font: 0.8rem monospace; word-break: break-all; resize: none }
footer { display: flex; align-items: center; gap: 0.5rem }
footer p { flex: 1; margin: 0 }
