.jobs { margin-top: 0.6rem; outline: none }
li { padding: 0.4rem 0; border-bottom: 1px solid var(--rule); font-size: 0.95rem; line-height: 1.3 }
.too-few { margin-top: 0.7rem; color: var(--red); line-height: 1.3 }
.row { margin-top: 0.7rem }
.row > :global(button) { flex: auto }
