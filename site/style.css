@import "stet/look";

@palette { color: #d2b273; gray: warm }

:root {
  --font-sans: "Iowan Old Style", "Palatino Linotype", Palatino, Georgia, "Liberation Serif", serif;
  --font-heading: var(--font-sans);
  --font-size: 1rem;
  --paper: #f3ead8;
  --faded: #b0a28c;
  --brass: #d2b273;
}

body {
  min-height: 100dvh;
  background: radial-gradient(70rem 44rem at 38% 20rem, #33271e, #17120f) #17120f;
}

main {
  max-width: 92rem;
  margin-inline: auto;
  padding: 1.2rem clamp(0.6rem, 2vw, 1.5rem) 3rem;
  background: none;
  color: var(--paper);
}

main > header {
  display: flex;
  flex-wrap: wrap;
  justify-content: space-between;
  align-items: end;
  gap: 0.8rem 2rem;
  margin-bottom: 1.3rem;
}

h1, h2 { font-style: italic; font-weight: 400; letter-spacing: 0; }
h1 { font-size: clamp(1.7rem, 5vw, 2.3rem); color: var(--brass); }
hgroup p { color: var(--faded); }

.bench {
  display: grid;
  grid-template: "rack tray press" auto "rack words press" 1fr / 4.6rem minmax(0, 1.7fr) minmax(0, 1fr);
  align-items: start;
  gap: 0.9rem 1.2rem;
}

.press { grid-area: press; display: grid; grid-template-columns: 100%; gap: 1rem; }

@media (width < 64rem) {
  .bench { grid-template: "rack tray" "rack words" 1fr ". press" / 4.6rem minmax(0, 1fr); }
}

@media (width < 44rem) {
  .bench { grid-template: "tray" "rack" "words" "press" / minmax(0, 1fr); gap: 0.6rem; }
}

:root:has(dialog.viewer) { overflow: hidden; }
