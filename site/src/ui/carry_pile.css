section.pile { display: flex; flex-direction: column; min-height: 100%; padding-bottom: 0 }

/* After a drop-off, the browser mustn't move Carry's tags for a new scrollbar, or by anchoring the scroll. */
:global(.leaf):has(> .pile) { scrollbar-gutter: stable; overflow-anchor: none }

.foot {
  position: sticky;
  bottom: 0;
  margin: auto -0.875rem 0;
  padding: 0.6rem 0.875rem;
  border-top: 1px solid var(--rule);
  background: var(--paper);
}

.tags { display: grid; gap: 0.5rem }

/* A manila luggage tag, with clipped corners and an eyelet. */
.tag {
  display: grid;
  grid-template: 1fr 2.25rem / minmax(0, 1fr) 5.75rem;
  align-items: center;
  gap: 0 0.5rem;
  min-height: 5.9rem;
  padding: 0.55rem 0.7rem 0.25rem 2.4rem;
  background:
    radial-gradient(circle at 1.15rem 50%, var(--paper) 0 4px, #a9743a 5px 8px, transparent 9px),
    var(--manila);
  clip-path: polygon(1.2rem 0, 100% 0, 100% 100%, 1.2rem 100%, 0 calc(100% - 1.1rem), 0 1.1rem);
}

.tag > div { grid-row: span 2 }
.address { line-height: 1.2 }
.address b { font-size: 1.5rem }
.origin { color: var(--faded); font-size: 0.875rem; font-style: italic; line-height: 1.2 }
.tag button { padding-inline: 0.25rem }
.stamp { justify-self: center }
.send-on { align-self: stretch; height: auto; text-align: center }

.dropped li { display: grid; grid-template-columns: minmax(0, 1fr) 5.75rem; align-items: center; min-height: 2.75rem; padding-right: 0.7rem; border-top: 1px solid var(--rule); line-height: 1.2 }
.dropped small { display: block }
