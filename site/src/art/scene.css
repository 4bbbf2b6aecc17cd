.scene { display: block; width: 100%; }

.caption text { font: 700 24px var(--font-heading); text-anchor: middle; fill: #241a15; }
.limb { fill: none; stroke-width: 15; stroke-linecap: round; }
.tail { fill: none; stroke: #f0a9a9; stroke-width: 7; stroke-linecap: round; }
.peal { fill: none; stroke: #ffd9c2; stroke-width: 5; stroke-linecap: round; }

.glow { opacity: 0; }

.ringing .glow { opacity: 0.2; }
.tugging .torso { transform: rotate(-9deg); }
.tugging .head { transform: scaleX(-1) rotate(-28deg); }
.tugging .cord { transform: translateY(10px); }
.unfed .head { transform: rotate(16deg); }

@media (prefers-reduced-motion: no-preference) {
  .torso, .head, .cord, .glow { transition: transform 110ms ease-out, opacity 110ms; }
  .ringing .bell { animation: swing 600ms ease-out; }
  .treat { animation: drop 260ms; }
  .tail { animation: sway 2.4s ease-in-out infinite alternate; }
}

@keyframes swing {
  15% { transform: rotate(22deg); }
  40% { transform: rotate(-16deg); }
  65% { transform: rotate(9deg); }
  85% { transform: rotate(-4deg); }
}

@keyframes drop {
  0% { transform: translateY(-120px); animation-timing-function: ease-in; }
  55% { transform: none; animation-timing-function: ease-out; }
  78% { transform: translateY(-12px); animation-timing-function: ease-in; }
}

@keyframes sway {
  to { transform: rotate(3deg); }
}
