/* An episode that plays out of sight hasn't been shown. So while a rat is under way, the box fits
   below the masthead, and stays in the window when the controls are scrolled to. */
.under-way { --tallest-scene: calc(100dvh - 5rem); }
.under-way .box { position: sticky; inset-block: 0; z-index: 1; background: var(--paper); }
.under-way .box > * { max-width: calc(var(--tallest-scene) * 640 / 420); margin-inline: auto; }

/* Here style.css puts the controls below the box, so they need some of the window too. A grid would
   keep the box in its own row. */
@media (max-width: 560px), (max-width: 820px) and (orientation: portrait) {
  .under-way { --tallest-scene: 60dvh; display: flex; flex-direction: column; align-items: stretch; }
  .under-way button { scroll-margin-top: calc(var(--tallest-scene) + 2rem); }
}

.deck { display: block; width: 100%; margin-top: 0.9rem; }
.deck rect { fill: transparent; stroke: light-dark(#c9baa0, #4b5656); stroke-width: 1.5; transition: fill 200ms; }
.deck .dealt { fill: var(--truth); stroke: var(--truth); }

.counter { font-variant-numeric: tabular-nums; }
.toggle { min-width: 7.5rem; }

.suspects { display: grid; gap: 0.6rem; color: var(--muted-foreground); font-size: 0.95rem; }
.suspects > * { margin: 0; }
.suspects ul { display: flex; flex-wrap: wrap; gap: 0.4rem; padding: 0; list-style: none; }
.suspects li { margin: 0; padding: 0.15rem 0.7rem; border: 1px solid var(--rule); border-radius: 1rem; }
.suspects li:has(b) { border-color: var(--you); background: var(--sheet); color: var(--you); }
