.prompt { margin-bottom: 0.4rem; font-size: 0.9rem; line-height: 1.2; text-align: center }
.prompt b { color: var(--red); font-weight: 400 }
button.plain { display: block }
button.plain:active { scale: 0.94 }

.mark {
  position: absolute;
  top: -0.45rem;
  display: grid;
  place-content: center;
  min-width: 1.15rem;
  height: 1.15rem;
  border-radius: 1rem;
  outline: 1.5px solid var(--paper);
  color: var(--label);
  font-size: 0.8rem;
  font-weight: 700;
}

.stage { left: -0.1rem; background: var(--green) }
.stage :global(svg) { width: 0.7rem; height: 0.7rem; stroke-width: 3 }
.waiting { right: -0.1rem; background: var(--red) }
.answers { display: grid; gap: 0.6rem }
