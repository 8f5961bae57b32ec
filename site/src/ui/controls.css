.controls {
  display: grid;
  flex: 1 0 5.25rem;
  grid-template-columns: 5.5rem 1fr;
  gap: 0.5rem;
  max-height: 10rem;
  margin-top: 0.25rem;
}

button { padding: 0.25rem; line-height: 1.15 }

.big {
  display: grid;
  place-content: center;
  gap: 0.15rem;
  padding: 0.5rem;
  border: 4px double var(--green);
  border-radius: 8px;
  background: var(--label);
  color: var(--green);
  text-align: center;
  transition: translate 0.05s;
}

.big b { font-size: 1.6rem }
.big:active { translate: 0 2px }
.detail { font-size: 0.875rem; font-style: italic }

.counting {
  border: 4px solid var(--ink);
  background: var(--ink);
  color: var(--paper);
  box-shadow: inset 0 0 0 1px #f5ecd688, 0 3px 0 #0d1428;
}

.counting b { font-size: 2.1rem; font-weight: 400; letter-spacing: 0.03em }
.counting:active { background: #33446f; box-shadow: inset 0 0 0 1px #f5ecd688, 0 1px 0 #0d1428 }
