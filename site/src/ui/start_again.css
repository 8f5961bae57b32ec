/* It stands beside the strokes and takes no height, but reaches past them to be tall enough to tap. */
.start-again {
  position: absolute;
  top: 50%;
  right: 0;
  display: grid;
  align-content: center;
  width: 4rem;
  height: 2.75rem;
  translate: 0 -50%;
}

span { padding: 0.1rem 0.6rem; border: 1px solid; border-radius: 4px; font-size: 0.85rem; line-height: 1; text-align: center }
.start-again:disabled { opacity: 0.4 }
.aside { margin-bottom: 0.7rem; line-height: 1.3 }

/* These line up with Cage checked and Belongs, so a thumb that goes on pressing keeps the count. */
.answers {
  display: grid;
  grid-template: minmax(var(--big-button-min-height), auto) / var(--small-button-width) 1fr;
  gap: var(--controls-gap);
}

.answers button { padding: 0.25rem; line-height: 1.15 }
.answers .danger { background: var(--red) }
