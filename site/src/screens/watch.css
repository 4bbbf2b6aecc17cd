.deck { display: block; width: 100%; margin-top: 0.9rem; }
.deck rect { fill: transparent; stroke: var(--rule); stroke-width: 1.5; transition: fill 200ms; }
.deck .dealt { fill: var(--truth); stroke: var(--truth); }

.counter { font-variant-numeric: tabular-nums; }
.toggle { min-width: 7.5rem; }
