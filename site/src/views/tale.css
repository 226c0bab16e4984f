section { margin-top: 0.8rem; }
header { display: flex; flex-wrap: wrap; align-items: baseline; gap: 0 1rem; margin-bottom: 0.7rem; }
h2 { font-size: 1.35rem; color: var(--brass); }
header p { color: var(--faded); }
p { margin: 0; }

ol {
  display: grid;
  grid-template-columns: repeat(auto-fit, minmax(14.3rem, 1fr));
  gap: 0.7rem;
  margin: 0;
  padding: 0;
  list-style: none;
}

li {
  margin: 0;
  padding: 1rem 0.4rem;
  border-radius: 3px;
  background-color: rgb(255 255 255 / 0.045);
  font-size: 0.86rem;
  text-align: center;
  overflow-wrap: anywhere;
  transition: background-color 1s, color 1s;
}

li p:nth-child(1) { font-size: 0.7rem; letter-spacing: 0.04em; }
li p:nth-child(2) { font-size: 1.35rem; font-style: italic; }

/* A job that has been read in full turns to paper. */
.whole {
  background: radial-gradient(60% 70% at 25% 30%, #d65a8026, transparent),
    radial-gradient(55% 70% at 78% 72%, #5079c826, transparent), var(--paper);
  color: #3a2f45;
  rotate: -0.6deg;
}

.whole:nth-child(even) { rotate: 0.7deg; }

.line {
  font: inherit;
  letter-spacing: inherit;
  text-align: center;
  text-decoration: underline dotted;
  text-underline-offset: 0.2em;
}

.line:hover { text-decoration-style: solid; }

.proof { position: relative; align-self: center; padding: 0; background: none; rotate: -0.6deg; }
.proof:nth-child(even) { rotate: 0.7deg; }
.proof button { display: block; width: 100%; cursor: zoom-in; }
.proof img { display: block; width: 100%; aspect-ratio: 3 / 2; border-radius: 3px; }

.gap {
  display: inline-block;
  max-width: 90%;
  height: 0.45em;
  border-radius: 1px;
  background: rgb(255 255 255 / 0.1);
}
