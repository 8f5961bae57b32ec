@import "stet/look";

@palette { color: #1f2c4d; gray: warm }

/* Each view's own styles are beside it, in src/. These are the paper and the inks that they share. */
:root.light {
  color-scheme: only light;

  --paper: #f5ecd6;
  --label: #fcf7e9;
  --manila: #ead6a4;
  --ink: #1f2c4d;
  --faded: #64573f;
  --red: #a32a1e;
  --green: #2c5f41;
  --rule: #cfc09b;
  --cloth: #26382f;

  --background: #f5ecd6;
  --card: #fcf7e9;
  --popover: #f5ecd6;
  --muted: #efe4c9;
  --secondary: #efe4c9;
  --accent: #efe4c9;
  --foreground: #1f2c4d;
  --muted-foreground: #64573f;
  --primary-text: #1f2c4d;
  --input: #7d7056;
  --border: #cfc09b;

  --font-sans: "Iowan Old Style", "Palatino Linotype", Palatino, "Book Antiqua", "Noto Serif", "Times New Roman", serif;
  --font-heading: var(--font-sans);
  --font-size: 1rem;
  --radius: 4px;
}

/* These sizes place the big button. The sheets go by them too, to keep their answers off it. */
:root {
  --page-width: 32rem;
  --spread-width: 62rem;
  --spread-height: 56rem;
  --small-button-width: 5.5rem;
  --controls-gap: 0.5rem;
  --big-button-min-height: 3.5rem;
  --big-button-max-height: 10rem;
}

html, body { background: var(--cloth) }
h1, h2, h3, h4, p, ul, ol, dl, dd { margin: 0 }
ul, ol { padding: 0; list-style: none }

/* A place can be one word that's wider than a phone. */
p, li { overflow-wrap: break-word }

/* Quick taps are counting, and mustn't zoom the page or select a button's words. */
button {
  touch-action: manipulation;
  user-select: none;
  -webkit-user-select: none;
  -webkit-tap-highlight-color: transparent;
}

button:not(.plain, .link, table *) { min-height: 2.75rem; height: auto; white-space: normal }
button:not(.plain, .ghost, .link, .primary, .danger, [role=tab], table *) { border: 1px solid var(--ink); background: none }
button.link { color: var(--ink); text-decoration: underline }

.part { display: grid; grid-template-columns: minmax(0, 1fr); gap: 0.7rem; padding: 1rem 0.875rem; outline: none }
.part h2 { font-size: 1.6rem; font-weight: 400; line-height: 1.15 }

.caps {
  color: var(--faded);
  font-size: 0.72rem;
  font-weight: 700;
  letter-spacing: 0.13em;
  text-transform: uppercase;
}

.aside { color: var(--faded); font-style: italic }

/* At the foot of the screen, a toast would cover the big button. */
.toasts { --toasts-inset: 1rem 1rem auto auto }

/* Each cause of a mix-up has its own ink. */
.neighbors { color: #1b5a96 }
.look_alike { color: var(--red) }
.both { color: #74388f }
.neither { color: var(--faded) }

.stamp {
  display: inline-block;
  padding: 0.1em 0.5em;
  border: 3px double;
  border-radius: 4px;
  color: var(--green);
  font-size: 0.72rem;
  font-weight: 700;
  letter-spacing: 0.12em;
  text-transform: uppercase;
  white-space: nowrap;
  rotate: -5deg;
  animation: thump 0.18s ease-in;
}

@keyframes thump { from { scale: 1.8; opacity: 0 } }

@media (prefers-reduced-motion: reduce) {
  * { animation: none !important; transition: none !important }
}
