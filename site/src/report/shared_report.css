aside.sheet { display: flex; flex-wrap: wrap; align-items: center; justify-content: space-between; gap: 0.75rem; margin-bottom: 1rem; padding-block: 0.8rem; }
aside p { margin: 0; }
aside .row { --gap: 1.25rem; }
