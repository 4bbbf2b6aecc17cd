.pair { display: grid; grid-template-columns: repeat(auto-fit, minmax(min(100%, 24rem), 1fr)); gap: 1.25rem; }

header { display: flex; flex-wrap: wrap; align-items: center; gap: 0.5rem 0.75rem; margin-bottom: 1rem; }
h3 { flex: 1 1 12rem; margin: 0; font-size: 1.3rem; }
.face { width: 3rem; }
