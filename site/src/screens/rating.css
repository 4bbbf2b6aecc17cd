label { font-size: 1.15rem; font-weight: 400; }

.dial { width: 100%; }

.reading { display: flex; align-items: center; gap: 0.75rem; min-height: 3.2rem; margin: 0; color: var(--you); }
.reading strong { flex: none; width: 5.6rem; font: 700 2.5rem/1 var(--font-heading); }

input {
  width: 100%;
  height: 2.5rem;
  padding: 0;
  border: 0;
  appearance: none;
  cursor: pointer;
  background:
    linear-gradient(var(--muted-foreground) 0 0) center / 2px 1.4rem no-repeat,
    linear-gradient(90deg, #7d95a3, var(--rule) 50%, #f6bd2f) center / 100% 0.6rem no-repeat;
}

input::-webkit-slider-runnable-track { height: auto; background: none; }
input::-moz-range-track { background: none; }
input::-webkit-slider-thumb { appearance: none; width: 1.9rem; height: 1.9rem; margin: 0; border: 4px solid var(--sheet); border-radius: 50%; background: var(--you); box-shadow: 0 1px 5px #0007; }
input::-moz-range-thumb { box-sizing: border-box; width: 1.9rem; height: 1.9rem; border: 4px solid var(--sheet); border-radius: 50%; background: var(--you); box-shadow: 0 1px 5px #0007; }

/* The track is a background, which a printer and a contrast theme would leave out. */
input { print-color-adjust: exact; }

@media screen and (forced-colors: active) {
  input {
    --you: CanvasText;
    --sheet: Canvas;
    forced-color-adjust: none;
    background:
      linear-gradient(CanvasText 0 0) center / 2px 1.4rem no-repeat,
      linear-gradient(CanvasText 0 0) center / 100% 0.3rem no-repeat;
  }
}

.ends { display: grid; grid-template-columns: repeat(3, 1fr); gap: 0.5rem; margin: 0.3rem 0 0; color: var(--muted-foreground); font-size: 0.82rem; line-height: 1.3; }
.ends b { display: block; }
.ends :nth-child(2) { text-align: center; }
.ends :nth-child(3) { text-align: end; }
