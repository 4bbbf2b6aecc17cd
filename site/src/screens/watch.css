.deck { display: block; width: 100%; margin-top: 0.9rem; }
.deck rect { fill: transparent; stroke: light-dark(#c9baa0, #4b5656); stroke-width: 1.5; transition: fill 200ms; }
.deck .dealt { fill: var(--truth); stroke: var(--truth); }

.counter { font-variant-numeric: tabular-nums; }
.toggle { min-width: 7.5rem; }

.suspects { display: grid; gap: 0.6rem; color: var(--muted-foreground); font-size: 0.95rem; }
.suspects > * { margin: 0; }
.suspects ul { display: flex; flex-wrap: wrap; gap: 0.4rem; padding: 0; list-style: none; }
.suspects li { margin: 0; padding: 0.15rem 0.7rem; border: 1px solid var(--rule); border-radius: 1rem; }
.suspects li:has(b) { border-color: var(--you); background: var(--sheet); color: var(--you); }
