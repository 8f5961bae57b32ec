h3 { border-bottom: 3px double; font-size: 1.3rem; font-weight: 400 }
.aside { font-size: 0.875rem; line-height: 1.3 }
.ledger :global(:is(th, td)) { padding-inline: 0.4rem }
.ledger :global(tbody td:first-child) { border-right: 1px solid var(--red); font-weight: 700 }
.ledger :global(:is(th, td):last-child) { padding-left: 1.5rem }
