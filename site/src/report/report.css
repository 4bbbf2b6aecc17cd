.report { display: grid; grid-template-columns: minmax(0, 1fr); gap: clamp(2.5rem, 6vw, 4.5rem); padding-top: 1rem; }

.report > :global(section > h2) { margin: 0 0 0.6rem; font-size: clamp(1.45rem, 1rem + 1.4vw, 2rem); }
.report > :global(section > .lead) { max-width: 50rem; margin: 0 0 1.5rem; }
