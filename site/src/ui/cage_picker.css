.choices { display: grid; grid: repeat(5, auto) / auto-flow 1fr; gap: 0.5rem }

button {
  display: grid;
  justify-content: start;
  gap: 0;
  padding: 0.45rem 0.6rem;
  border: 1px solid var(--ink);
  border-radius: 4px;
  background: var(--label);
  line-height: 1.25;
}

small { font-style: italic }
.closed { border-color: var(--green); background: none; color: var(--green) }
[aria-current], [aria-current] small { background: var(--ink); color: var(--paper) }
