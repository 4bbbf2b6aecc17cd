.rat { display: grid; grid-template-columns: 2rem auto; align-items: center; gap: 0.6rem; font-weight: 600; }
.purpose { color: var(--muted-foreground); font-size: 0.88rem; white-space: normal; }
