input { flex: 1 1 18rem; width: auto; max-width: 32rem; }
[role="status"] { min-height: 1.5rem; margin: 0.5rem 0 0; }
