.attendance { font: 700 1.45rem var(--font-heading); }
.left-out { width: 100%; padding: 0; columns: 20rem; font-size: 1.15rem; list-style: none; }
.left-out li { margin: 0 0 0.25rem; break-inside: avoid; }
