.page {
  display: grid;
  grid-template: auto 1fr / minmax(0, 1fr);
  max-width: 76rem;
  min-height: 100dvh;
  margin-inline: auto;
  padding: 0 clamp(0.9rem, 3vw, 2rem) 2rem;
}

main { align-self: center; padding: 0; }

/* A centered page would move the teacher's box whenever a line was added to what's below it. */
main.from-the-top { align-self: start; }

.masthead { display: flex; flex-wrap: wrap; align-items: center; gap: 0.5rem 1rem; padding: 1rem 0 1.25rem; }

.name { display: flex; flex: 1; align-items: center; gap: 0.5rem; margin: 0; font: 700 1.2rem var(--font-heading); white-space: nowrap; }
.name svg { width: 1.5rem; }

.progress { display: flex; gap: 0.45rem; margin: 0; padding: 0; list-style: none; }
.progress li { width: 2.25rem; margin: 0; border-radius: 50%; }
.progress .waiting { opacity: 0.3; filter: grayscale(1); }
.progress [aria-current="step"] { outline: 2.5px solid #e8764a; outline-offset: 2px; }

@media (max-width: 820px) {
  main { align-self: start; }
  .masthead { padding-block: 0.6rem 0.9rem; }
}

/* Each screen also says which rat it's on. */
@media (max-width: 620px) {
  .masthead { column-gap: 0.25rem; }
  .progress { display: none; }
}
