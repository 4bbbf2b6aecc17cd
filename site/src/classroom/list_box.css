/* A line never wraps, so that the teacher can count down to one that was left out. */
.box { width: 100%; }
textarea { display: block; width: 100%; height: 11.5rem; margin-bottom: 0.4rem; field-sizing: fixed; font-size: 1rem; white-space: pre; }
