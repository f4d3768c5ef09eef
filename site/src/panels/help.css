.help { width: min(40rem, 100% - 1.5rem); max-width: none; background: var(--cream) }
h2 { font-size: 1.5rem; outline: none }
p { color: var(--ink) }
ul { display: grid; gap: 0.35rem; padding-left: 1.1rem }
li { margin: 0 }
