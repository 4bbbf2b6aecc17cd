.dot-chart { display: grid; grid-template-columns: minmax(0, 1fr); gap: 0.75rem; font-size: clamp(0.85rem, 2vw, 1.15rem); }

header { display: flex; flex-wrap: wrap; align-items: baseline; justify-content: space-between; gap: 0 1rem; }
h3 { margin: 0; font-size: 1.3em; }
.median { margin: 0; }
.median b { font: 700 1.75em/1.1 var(--font-heading); }

/* The margins leave room for the labels. */
.scale { display: flex; margin: 0.25em 0.7em 1.9em; border-bottom: 2px solid var(--muted-foreground); }
.useless .scale { margin-top: 1.5em; }
.stop { position: relative; display: flex; flex: 1 1 0; align-items: end; padding: 0.75rem 0 0.15rem; }

/* A heap is turned over, so that it fills from the bottom. */
.heap { display: grid; flex: 1; grid-template-columns: repeat(var(--across), minmax(0, 1fr)); scale: 1 -1; }
.dot { aspect-ratio: 1; border-radius: 50%; background: var(--you); scale: 0.86; }

.tick, .true-effect { position: absolute; left: 50%; line-height: 1.2; white-space: nowrap; translate: -50%; }
.tick { top: calc(100% + 10px); }
.true-effect { bottom: 100%; font-weight: 700; }
.stop:has(.tick)::after { position: absolute; inset: 100% auto auto calc(50% - 1px); width: 2px; height: 8px; background: var(--muted-foreground); content: ""; }
.stop:has(.true-effect)::before { position: absolute; inset: 0 auto 0 calc(50% - 1px); border-left: 2px dashed var(--truth); content: ""; }

/* The dots and ticks are backgrounds, which a printer and a contrast theme would leave out. Dots
   also mean nothing on another sheet than their labels. */
.scale { print-color-adjust: exact; }
.dot-chart, .useless, .stingy { break-inside: avoid; }

@media screen and (forced-colors: active) {
  .dot, .stop:has(.tick)::after { background: CanvasText; }
}

/* In a narrow window, dots that shared a heap's width would be too small to see. So there the scale
   runs up the page, and a heap that's too long for its row goes on to the next line. */
@media (max-width: 900px) {
  .crowded .scale { flex-direction: column-reverse; margin: 1em 0 1em 3.3em; border-bottom: 0; border-left: 2px solid var(--muted-foreground); }
  .crowded .stop { flex: none; min-height: 9px; padding: 0 3em 0 3px; }
  .crowded .heap { display: flex; flex-wrap: wrap; scale: none; }
  .crowded .dot { width: 9px; }

  .crowded .tick { inset: 50% calc(100% + 10px) auto auto; translate: 0 -50%; }
  .crowded .true-effect { inset: 50% 0 auto auto; width: 2.8em; white-space: normal; translate: 0 -50%; }
  .crowded .stop:has(.tick)::after { inset: calc(50% - 1px) 100% auto auto; width: 8px; height: 2px; }
  .crowded .stop:has(.true-effect)::before { inset: calc(50% - 1px) 3em auto 0; border-top: 2px dashed var(--truth); border-left: 0; }
}
