.trust-counts { display: grid; grid-template-columns: repeat(4, minmax(0, 1fr)); gap: 0.75rem; margin: 1rem 0 0.75rem; padding: 0; list-style: none; }
.trust-counts li { display: flex; align-items: center; gap: 0.8rem; padding-block: 0.8rem; font-size: 1.15rem; line-height: 1.2; }
.trust-counts b { font: 700 3rem/1 var(--font-heading); }

@media (max-width: 1000px) {
  .trust-counts { grid-template-columns: repeat(2, minmax(0, 1fr)); }
}

@media (max-width: 560px) {
  .trust-counts li { flex-direction: column; align-items: start; gap: 0.2rem; font-size: 1rem; }
}
