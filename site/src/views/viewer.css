.viewer {
  display: grid;
  grid-template: minmax(0, 1fr) auto auto / minmax(0, 1fr);
  gap: 0.5rem;
  width: 100%;
  max-width: none;
  height: 100dvh;
  max-height: none;
  margin: 0;
  padding: 0.6rem;
  border: 0;
  border-radius: 0;
  background: #17120f;
  color: var(--paper);
}

.viewer > * { margin: 0; }
.sheet { container-type: size; }

/* The zoom buttons would cover a corner of the proof. Pinching, double-clicking and keys still zoom. */
.sheet :global(button) { display: none; }

img { width: min(100cqw, 150cqh); aspect-ratio: 3 / 2; }

.about { text-align: center; overflow-wrap: anywhere; }
.about p { display: inline; margin: 0 0.4rem; }
#place { color: var(--brass); font-variant-numeric: lining-nums; white-space: nowrap; }
#caption { color: var(--faded); font-size: 0.92rem; }

.controls { display: flex; flex-wrap: wrap; justify-content: center; gap: 0.5rem 1.5rem; }
.controls div { display: flex; gap: 0.5rem; }
.controls button { min-height: 2.7rem; padding-inline: 0.7rem; }
