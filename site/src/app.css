.daybook {
  display: flex;
  flex-direction: column;
  max-width: var(--page-width);
  height: 100dvh;
  margin: auto;
  background: var(--paper);
  box-shadow: inset 0 0 3.5rem #b9934a33;
}

header {
  position: relative;
  display: grid;
  grid-template-columns: 1fr auto;
  align-items: baseline;
  margin: 0 0.875rem;
  padding: 0.45rem 0 0.15rem;
  border-bottom: 3px double var(--red);
  font-size: 0.875rem;
}

h1 {
  color: var(--red);
  font-size: 0.8rem;
  letter-spacing: 0.16em;
  text-transform: uppercase;
}

main { display: grid; flex: 1; grid-template: minmax(0, 1fr) auto / minmax(0, 1fr); min-height: 0 }
.leaf { position: relative; margin: 0; padding: 0; overflow-y: auto; scroll-padding-bottom: 5rem; scrollbar-width: thin; scrollbar-color: var(--rule) transparent }

/* The tabs hang from the foot of the page, like a ledger's index. */
.index {
  display: flex;
  gap: 3px;
  margin: 0;
  padding: 0 0.5rem max(0.35rem, env(safe-area-inset-bottom));
  border: 0;
  background: var(--cloth);
  box-shadow: none;
}

.index :global([role=tab]) {
  flex: 1;
  justify-content: center;
  margin: 0;
  padding: 0;
  border: 0;
  border-radius: 0 0 10px 10px;
  background: #cdbb8f;
  box-shadow: inset 0 5px 5px -3px #0006;
  color: var(--ink);
  font-size: 1rem;
}

.index :global([role=tab][aria-selected=true]) { background: var(--paper); box-shadow: none; font-weight: 700 }

.pile-size {
  min-width: 1.35rem;
  padding: 0 0.3rem;
  border-radius: 1rem;
  background: var(--red);
  color: var(--label);
  font-size: 0.875rem;
  line-height: 1.35rem;
}

.spread {
  max-width: var(--spread-width);
  height: min(100dvh - 2rem, var(--spread-height));
  margin-top: max(1.5rem, 50dvh - var(--spread-height) / 2);
  border-radius: 10px 10px 0 0;
}

.spread header { margin-inline: 1.875rem; padding-top: 0.9rem }
.spread main { grid-template-columns: repeat(2, minmax(0, 1fr)) }
.spread .leaf { padding: 0.5rem 1rem; box-shadow: inset 1.25rem 0 1.25rem -1.25rem #6b4e1c66 }
.spread .left-page { padding-bottom: 0; box-shadow: inset -1.25rem 0 1.25rem -1.25rem #6b4e1c66 }
.spread .index { grid-column: 1 / -1; padding-left: 52% }
