/* The plan's type grows with its width, and a sheet can be as wide as the window. */
.question { max-width: 26rem; margin-inline: auto }
.aside { margin-bottom: 0.7rem; line-height: 1.3 }
button.plain { display: block }
button:disabled { opacity: 0.4 }
