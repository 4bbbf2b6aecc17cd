/* The gap below has room for the notice about copying. */
.class-link { width: 100%; margin-bottom: -1.5rem; }
.class-link p { margin: 0; }
.class-link .muted { margin-bottom: 0.5rem; }
