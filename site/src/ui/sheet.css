/* The widget sets its own max-width in a style attribute. */
.slip { max-width: 28rem !important; padding: 0.75rem 1rem 1.25rem; border-top: 4px double var(--red) }
.top { display: flex; align-items: center; justify-content: space-between }
h2 { font-size: 1.25rem; overflow-wrap: anywhere }
