.keep { margin: 0 0 0.6rem; font-weight: 600; }
.sharing { margin-top: clamp(2.5rem, 6vw, 4.5rem); }
