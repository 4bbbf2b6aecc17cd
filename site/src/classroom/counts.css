.sheet { font-size: clamp(1rem, 2vw, 1.25rem); }
h3 { margin: 0; font-size: 1.15em; }
b { color: var(--you); font: 700 1.4em/1.1 var(--font-heading); }

ul { display: grid; align-items: center; gap: 0.4rem 1rem; margin: 0; padding: 0; list-style: none; }
li { display: grid; grid-column: 1 / -1; grid-template-columns: subgrid; align-items: center; margin: 0; }
.count { text-align: end; white-space: nowrap; }

.bar { display: flex; height: 1em; overflow: hidden; border-radius: 4px; background: var(--secondary); }
.solid { background: var(--you); }
.pale { background: color-mix(in srgb, var(--you) 40%, transparent); }

/* The bars are backgrounds, which a printer and a contrast theme would leave out. */
.bar { print-color-adjust: exact; }

@media screen and (forced-colors: active) {
  .bar { --you: CanvasText; forced-color-adjust: none; outline: 1px solid CanvasText; background: none; }
}

.piles { display: grid; grid-template-columns: repeat(auto-fit, minmax(min(100%, 24rem), 1fr)); gap: 0.75rem; }
.piles header { display: flex; align-items: center; gap: 0.75rem; margin-bottom: 0.6rem; }
.piles svg { width: 2.2rem; }
.piles ul { grid-template-columns: auto minmax(0, 1fr) 2.2em; }

.given { grid-template-columns: auto minmax(0, 1fr) auto auto; gap: 0.7rem 1.5rem; }

footer { display: flex; flex-wrap: wrap; gap: 0.25rem 2.5rem; margin-top: 1rem; padding-top: 1rem; border-top: 1px solid var(--rule); }
footer p { margin: 0; }

/* A habit's bar goes under its name and its figures. */
@media (max-width: 700px) {
  .given li { display: flex; flex-wrap: wrap; align-items: baseline; gap: 0.2rem 0.75rem; }
  .given h3 { flex: 1 0 auto; font-size: 1.05em; }
  .given .count { font-size: 0.85em; }
  .given .bar { order: 1; width: 100%; height: 0.6em; }
}
