.undo-line { display: flex; align-items: center; justify-content: space-between; gap: 0.5rem }
p { display: grid; line-height: 1.2 }
.caps { margin-right: 0.2rem; letter-spacing: 0.04em }
del { color: var(--faded); font-size: 0.85rem; text-decoration-color: var(--red) }
button { flex: none }
