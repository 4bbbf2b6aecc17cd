.sorting { display: block; width: 100%; font-size: 21px; }

.notes { visibility: hidden; opacity: 0; }
.sorted .notes { visibility: visible; opacity: 1; }

.pile-label { fill: var(--muted-foreground); }
.pile-label tspan { fill: var(--foreground); font-size: 25px; font-weight: 700; }

.rate rect { fill: #f9cf58; }
.rate text { fill: #3a2606; font-size: 20px; font-weight: 700; text-anchor: end; }

.level { stroke: var(--truth); stroke-width: 4; stroke-linecap: round; }
.same { fill: var(--truth); font-weight: 700; }
.difference rect { fill: var(--truth); }
.difference text { fill: var(--sheet); font-weight: 700; text-anchor: middle; }

@media (prefers-reduced-motion: no-preference) {
  .episode { transition: translate 750ms cubic-bezier(0.55, 0, 0.2, 1); }

  /* This needs an element of its own. While Chromium animates an SVG element's transform, it paints
     that element without its translate. */
  .turning {
    transform-box: fill-box;
    transform-origin: center;
    animation: turn-over 260ms backwards;
  }

  .sorted .notes { transition: opacity 400ms 900ms; }
}

@keyframes turn-over {
  from { transform: scaleX(0); }
}
