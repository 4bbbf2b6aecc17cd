.habits { display: grid; grid-template-columns: repeat(auto-fit, minmax(min(100%, 19rem), 1fr)); gap: 1.25rem; }

.sheet { display: flex; flex-direction: column; gap: 0.5rem; padding: 1.1rem; }
.sheet.fits { border-color: var(--you); box-shadow: 0 0 0 1px var(--you); }

header { display: flex; align-items: center; justify-content: space-between; gap: 0.5rem; }
h3 { margin: 0; font-size: 1.3rem; }

.standing { padding: 0.1rem 0.65rem; border-radius: 1rem; background: var(--secondary); font-size: 0.82rem; font-weight: 600; }
.fits .standing { background: var(--you); color: var(--sheet); print-color-adjust: exact; }

.question { flex: 1; margin: 0; font: italic 1.02rem/1.3 var(--font-heading); }
.missed { margin: 0; color: var(--muted-foreground); font-size: 0.88rem; }

svg { display: block; width: 100%; }
text { fill: var(--muted-foreground); font-size: 11.5px; }
.grid { stroke: var(--rule); }
.grid.zero { stroke: var(--muted-foreground); }
.band { fill: light-dark(#a9bcc4, #5d747e); }
.miss { stroke: var(--you); stroke-width: 1.5; stroke-dasharray: 2 2.5; }
.answer { fill: var(--you); stroke: var(--sheet); stroke-width: 1.5; }

/* The closest habit has the top row to itself, so the other six fill their rows in twos or threes.
   Its chart goes beside its words if there's room. */
.lineup { container-type: inline-size; }
.sheet:first-child { grid-column: 1 / -1; }

@container (min-width: 39.25rem) {
  .sheet:first-child { display: grid; grid-template: 1fr auto 1fr / 1fr min(50%, 26rem); column-gap: 2.5rem; }
  .sheet:first-child header { align-self: end; justify-content: start; gap: 0.9rem; }
  .sheet:first-child .question { font-size: 1.3rem; }
  .sheet:first-child svg { grid-area: 1 / 2 / -1; }
}
