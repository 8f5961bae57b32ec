.choices { display: grid; grid: repeat(var(--rows), auto) / auto-flow minmax(0, 1fr); gap: 0.5rem }

button {
  display: grid;
  grid-template-columns: minmax(0, 1fr);
  gap: 0;
  padding: 0.45rem 0.6rem;
  border: 1px solid var(--ink);
  border-radius: 4px;
  background: var(--label);
  line-height: 1.25;
}

span { overflow: hidden; white-space: nowrap; text-overflow: ellipsis }
small { font-style: italic }
.closed { border-color: var(--green); background: none; color: var(--green) }
[aria-current], [aria-current] small { background: var(--ink); color: var(--paper) }
