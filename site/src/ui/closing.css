nav { display: flex; align-items: center; justify-content: space-between; padding: 0.25rem 0.25rem 0 }
.overview { padding-top: 0 }
.date, .verdict { text-align: center }
.verdict h2 { font-size: 2rem; font-style: italic }

.figures { display: flex; margin-bottom: 0.4rem; border-block: 1px solid var(--ink); text-align: center }
.figures div { flex: 1; padding: 0.4rem 0 0.2rem }
.figures div + div { border-left: 1px solid var(--rule) }
dd { font-size: 1.9rem; line-height: 1.15 }
dd small { font-size: 1rem }
.stamp { justify-self: center; margin-bottom: 0.6rem; font-size: 1rem; rotate: -3deg }

.shares { display: flex; gap: 2px; height: 0.6rem; margin-top: 0.4rem }
.shares span { background: currentColor }
.legend { display: grid; grid-template-columns: 1fr 1fr; font-size: 0.95rem }
.legend b { display: inline-block; min-width: 1.1em }
