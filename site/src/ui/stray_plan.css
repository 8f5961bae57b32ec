.prompt { height: 1.2em; margin-block: -0.25rem 0.65rem; font-size: 0.9rem; line-height: 1.2; text-align: center }
.prompt b { color: var(--red); font-weight: 400 }
button.plain { display: block }
button.plain:active { scale: 0.94 }

.wire.closed { --mesh: #2c5f4166; --sign: #dfe5c9; color: var(--green) }
.wire.in-hand { --mesh: #f5ecd655; --sign: var(--ink); border-color: var(--ink); background-color: var(--ink); color: var(--paper) }

/* The marks stand in a row of their own above the code. What doesn't fit there rises out of the cage. */
.stray-plan :global(.wire) { grid-template-rows: minmax(0, 0.8rem) max-content max-content }
.stray-plan :global(.code) { grid-row: 2 }
.stray-plan :global(.town) { grid-row: 3; border-radius: 0 0 2px 2px }

.mark {
  position: absolute;
  grid-row: 1 / 2;
  bottom: 1.25px;
  display: grid;
  place-content: center;
  min-width: 1rem;
  height: 1rem;
  border-radius: 1rem;
  outline: 1px solid var(--paper);
  color: var(--label);
  font-size: 0.8rem;
  font-weight: 700;
  line-height: 1;
}

.stage { left: -0.1rem; background: var(--green) }
.stage :global(svg) { width: 0.7rem; height: 0.7rem; stroke-width: 3 }
.waiting { right: -0.1rem; padding-inline: 0.15rem; background: var(--red) }
.answers { display: grid; gap: 0.6rem }

@media (max-height: 480px) {
  .answers { grid-template-columns: 1fr 1fr; align-items: center }
}
