.daybook {
  display: flex;
  flex-direction: column;
  max-width: 32rem;
  height: 100dvh;
  margin: auto;
  background: var(--paper);
  box-shadow: inset 0 0 3.5rem #b9934a33;
}

header {
  display: flex;
  align-items: baseline;
  justify-content: space-between;
  margin: 0 0.875rem;
  padding: 0.45rem 0 0.15rem;
  border-bottom: 3px double var(--red);
  font-size: 0.875rem;
}

h1 {
  color: var(--red);
  font-size: 0.8rem;
  letter-spacing: 0.16em;
  text-transform: uppercase;
}

main { flex: 1; min-height: 0; overflow-y: auto }
