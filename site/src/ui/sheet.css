.slip { max-width: 32rem; margin-inline: auto; padding: 0.75rem 1rem 1.25rem; border-top: 4px double var(--red) }
.top { display: flex; align-items: center; justify-content: space-between }
h2 { font-size: 1.25rem }
