input { flex: 1 1 18rem; width: auto; max-width: 32rem; }
.keep { margin: 0 0 0.6rem; font-weight: 600; }
[role="status"] { min-height: 1.5rem; margin: 0.5rem 0 0; }
.sharing { margin-top: clamp(2.5rem, 6vw, 4.5rem); }
