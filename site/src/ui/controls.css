/* If the count has to scroll, the big button stays under her thumb. */
.controls {
  position: sticky;
  bottom: 0;
  display: grid;
  flex: 1 0 var(--big-button-min-height);
  grid-template-columns: var(--small-button-width) 1fr;
  gap: var(--controls-gap);
  max-height: var(--big-button-max-height);
  margin-top: 0.25rem;
  background: var(--paper);
}

button { padding: 0.25rem; line-height: 1.15 }

.big {
  display: grid;
  place-content: center;
  gap: 0.15rem;
  padding: 0.5rem;
  border: 4px double var(--green);
  border-radius: 8px;
  background: var(--label);
  color: var(--green);
  text-align: center;
  transition: translate 0.05s;
}

.big b { font-size: 1.6rem }
.big:active { translate: 0 2px }
.detail { overflow-wrap: anywhere; font-size: 0.875rem; font-style: italic }

.counting {
  border: 4px solid var(--ink);
  background: var(--ink);
  color: var(--paper);
  box-shadow: inset 0 0 0 1px #f5ecd688, 0 3px 0 #0d1428;
}

.counting b { font-size: 2.1rem; font-weight: 400; letter-spacing: 0.03em }
.counting:active { background: #33446f; box-shadow: inset 0 0 0 1px #f5ecd688, 0 1px 0 #0d1428 }

@media (max-height: 680px) {
  .controls { margin-top: 0 }
  .big { gap: 0; padding-block: 0 }
  .big b { font-size: 1.5rem }
}
