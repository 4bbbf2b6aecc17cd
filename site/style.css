@import "stet/look";

@palette { color: #17696b; gray: warm }

:root {
  --font-heading: "Iowan Old Style", "Palatino Linotype", Palatino, Georgia, serif;
  --font-size: 1rem;
  --radius: 10px;
  --paper: light-dark(#f8f2e7, #171a1a);
  --sheet: light-dark(#fffdf8, #212626);
  --rule: light-dark(#e2d8c6, #394141);
  --background: var(--sheet);
  --secondary: light-dark(#efe7d8, #292f2f);
  --you: light-dark(#a3327f, #f08fd0);
  --truth: light-dark(#11686a, #6fd3cd);
}

html, body { background: var(--paper); }

h1, h2, h3 { font-family: var(--font-heading); font-weight: 700; line-height: 1.12; }
h1 { font-size: clamp(1.7rem, 1rem + 2.2vw, 2.6rem); }
h1[tabindex="-1"] { outline: none; }

section > h2 { margin: 0 0 0.6rem; font-size: clamp(1.45rem, 1rem + 1.4vw, 2rem); }
section > h2 + .lead { max-width: 50rem; margin: 0 0 1.5rem; }

.lead { font-size: 1.15rem; }
.eyebrow { color: var(--truth); font-size: 0.8rem; font-weight: 700; letter-spacing: 0.09em; text-transform: uppercase; }
.portrait { display: block; width: 100%; }
button.large { height: auto; padding: 0.75rem 1.4rem; font-size: 1.1rem; }

.panel { display: flex; flex-direction: column; align-items: flex-start; gap: 1rem; }
.panel > * { margin: 0; }
.panel > .eyebrow { margin-bottom: -0.6rem; }

/* The player's rating and the truth keep their colors everywhere. */
.you { color: var(--you); }
.truth { color: var(--truth); }

.figures { display: flex; gap: 1.75rem; margin: 0; }
.figures dt { color: inherit; font-size: 0.9rem; font-weight: 600; }
.figures dd { margin: 0; font: 700 2.8rem/1.05 var(--font-heading); }

/* A picture, with the words and controls that go with it alongside. */
.bench {
  display: grid;
  grid-template-columns: minmax(0, 3fr) minmax(0, 2fr);
  gap: 1.25rem 2.75rem;
  align-items: center;
}

/* The teacher's page, and a shared class's. */
.classroom { display: grid; grid-template-columns: minmax(0, 1fr); gap: clamp(2.5rem, 6vw, 4.5rem); padding-top: 1rem; }
.classroom > .panel > .lead { max-width: 50rem; }

.sheet {
  margin: 0;
  padding: clamp(0.8rem, 2.2vw, 1.5rem);
  border: 1px solid var(--rule);
  border-radius: 18px;
  background: var(--sheet);
}

.exhibit {
  overflow: hidden;
  border-radius: 18px;
  box-shadow: 0 18px 40px -22px #2b1a0dcc;
}

@media (max-width: 560px), (max-width: 820px) and (orientation: portrait) {
  .bench { grid-template-columns: minmax(0, 1fr); }
  .lead { font-size: 1.03rem; }
  .panel { gap: 0.8rem; }
}
