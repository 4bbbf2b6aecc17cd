.classroom { display: grid; grid-template-columns: minmax(0, 1fr); gap: clamp(2.5rem, 6vw, 4.5rem); padding-top: 1rem; }
.lead { max-width: 50rem; }
.hide-names { font-size: 1.15rem; }
.exits { --gap: 1.25rem; }

/* A line never wraps, so that the teacher can count down to one that was left out. */
.box { width: 100%; }
textarea { display: block; width: 100%; height: 11.5rem; margin-bottom: 0.4rem; field-sizing: fixed; font-size: 1rem; white-space: pre; }

.attendance { font: 700 1.45rem var(--font-heading); }
.left-out { width: 100%; padding: 0; columns: 20rem; font-size: 1.15rem; list-style: none; }
.left-out li { margin: 0 0 0.25rem; break-inside: avoid; }

/* The gap below has room for the notice about copying. */
.class-link { width: 100%; margin-bottom: -1.5rem; }
.class-link p { margin: 0; }
.class-link .muted { margin-bottom: 0.5rem; }
