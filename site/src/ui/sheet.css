/* The widget sets its own size and place in a style attribute. */
.slip { max-width: 28rem !important; padding: 0.75rem 1rem 1.25rem; border-top: 4px double var(--red) }

.on_its_page { max-width: var(--page-width) !important }
:global(.spread) .on_its_page { max-width: min(var(--spread-width) / 2, 50%) !important; margin-inline: 50% auto !important }
:global(.left-page) .on_its_page { margin-inline: auto 50% !important }

/* The clearance is the highest that the big button reaches above the foot of the screen. */
.raised {
  /* On a short screen it's at its least, over the tabs and margins, which take up to 3.6rem. */
  --short-screen: calc(var(--big-button-min-height) + 3.75rem);

  /* It then grows with the screen, and its top was measured at up to 37% of the way up. */
  --taller-screen: 40dvh;

  /* The open book stops growing, and is centered. Its tabs and margins take under 5rem. */
  --tallest-screen: calc(50dvh - var(--spread-height) / 2 + var(--big-button-max-height) + 5rem);

  --clearance: max(var(--short-screen), var(--taller-screen), var(--tallest-screen));
  margin-bottom: var(--clearance) !important;
  max-height: calc(100dvh - var(--clearance)) !important;
  padding-block: 0.25rem 0.75rem;
  border-radius: 6px;
  animation: none;
  transition: none;
}

.top { display: flex; align-items: center; justify-content: space-between }
h2 { font-size: 1.25rem; overflow-wrap: anywhere }
