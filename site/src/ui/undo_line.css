.undo-line { display: flex; align-items: center; justify-content: space-between; gap: 0.5rem; height: 2.75rem }
p { display: grid; min-width: 0; line-height: 1.2 }
.caps { margin-right: 0.2rem; letter-spacing: 0.04em }
.undone { overflow: hidden; color: var(--faded); font-size: 0.85rem; line-height: 1.15; white-space: nowrap; text-overflow: ellipsis }
.undone + .last { line-height: 1 }
del { text-decoration-color: var(--red) }
button { flex: none }
