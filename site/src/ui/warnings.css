/* A warning lies over the title, and on a phone several cover the date too, so that none moves anything. */
.warnings { position: absolute; z-index: 1; grid-column: 1 / 2; inset: 0 0.4rem auto -0.875rem; display: grid; min-height: 100% }
:global(.daybook:not(.spread)) .warnings:has(> :nth-child(2)) { grid-column: 1 / 3; right: -0.875rem }
:global(.spread) .warnings { left: 0 }

p {
  align-content: center;
  padding-inline: 0.4rem;
  background: var(--manila);
  font-size: min(0.9rem, 4vw);
  line-height: 1.15;
  text-align: center;
}

button { position: relative; font: inherit }
p:only-child button::after { content: ""; position: absolute; inset: -1rem -0.4rem -0.3rem }  /* Room for a thumb. */
