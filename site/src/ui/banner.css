.banner {
  align-content: center;
  padding-inline: 0.4rem;
  background: var(--manila);
  font-size: min(0.9rem, 4vw);
  line-height: 1.15;
  text-align: center;
}

button { position: relative; font: inherit }
.banner:only-child button::after { content: ""; position: absolute; inset: -1rem -0.4rem -0.3rem }  /* Room for a thumb. */
