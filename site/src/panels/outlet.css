.outlet {
  display: grid;
  gap: 0.5rem;
  padding: 0.6rem 0.8rem;
  border: 2px dashed #b7a67f;
  border-radius: 10px;
}

p { margin: 0; font-size: 0.88rem; line-height: 1.35 }

button { background: var(--pine); color: var(--cream); font: 700 1.1rem var(--font-heading) }
button:hover { background: #37705d }
