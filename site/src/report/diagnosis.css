.diagnosis { grid-template-columns: repeat(auto-fit, minmax(min(100%, 26rem), 1fr)); }

h2 { margin: 0 0 1rem; font-size: 1.3rem; }
h3 { margin: 0; font: 600 0.95rem var(--font-sans); letter-spacing: 0; }

blockquote {
  padding: 0 0 0 1rem;
  border-left: 4px solid var(--you);
  color: var(--you);
  font: italic 1.45rem/1.25 var(--font-heading);
}

.attention { display: grid; grid-template-columns: 1fr 1fr; gap: 0.7rem; margin: 0; padding: 0; list-style: none; }

.attention li {
  display: flex;
  flex-direction: column;
  align-items: center;
  gap: 0.4rem;
  margin: 0;
  padding: 0.9rem 0.6rem;
  text-align: center;
  border: 2px dashed var(--rule);
  border-radius: 14px;
}

.attention svg { flex: none; width: 4.8rem; overflow: visible; }
.attention svg > g { filter: drop-shadow(0 1px 1.5px #0006); }
.attention small { display: block; max-width: 9.5rem; margin-inline: auto; color: var(--muted-foreground); font-size: 0.8rem; line-height: 1.3; }
.pull { margin: 0.15rem 0; color: var(--muted-foreground); font: 700 1.15rem/1.15 var(--font-heading); }

.attention :is(.raises, .lowers) { border: 2px solid var(--you); background: color-mix(in srgb, var(--you) 7%, transparent); }
:is(.raises, .lowers) .pull { color: var(--you); }
.ignored svg { opacity: 0.3; filter: grayscale(1); }

.doubt { margin: 0.9rem 0 0; color: var(--muted-foreground); font-size: 0.88rem; }
