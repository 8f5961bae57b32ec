/* The widget sets its own size and place in a style attribute. */
.slip { max-width: 28rem !important; padding: 0.75rem 1rem 1.25rem; border-top: 4px double var(--red) }

.on_its_page { max-width: 32rem !important }
:global(.spread) .on_its_page { max-width: min(31rem, 50%) !important; margin-inline: 50% auto !important }
:global(.left-page) .on_its_page { margin-inline: auto 50% !important }

/* That's as high as the big button reaches on a sideways phone, an upright one and a very tall screen. */
.raised {
  --clearance: max(7.25rem, 40dvh, 50dvh - 13rem);
  margin-bottom: var(--clearance) !important;
  max-height: calc(100dvh - var(--clearance)) !important;
  padding-block: 0.25rem 0.75rem;
  border-radius: 6px;
  animation: none;
  transition: none;
}

.top { display: flex; align-items: center; justify-content: space-between }
h2 { font-size: 1.25rem; overflow-wrap: anywhere }
