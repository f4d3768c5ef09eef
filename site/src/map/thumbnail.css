svg { flex: none; width: 5.6rem; height: 3.5rem; border-radius: 5px; background: var(--grass) }
