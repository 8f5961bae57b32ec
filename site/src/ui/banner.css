.banner { padding: 0.3rem 0.5rem; background: var(--manila); font-size: 0.9rem; text-align: center }
