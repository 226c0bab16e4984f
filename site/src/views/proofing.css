section, figure { display: grid; grid-template-columns: 100%; }
section { gap: 0.9rem; }
.buttons { display: grid; grid-template-columns: 1fr 1.3fr auto; gap: 0.5rem; }
.buttons button { min-height: 2.7rem; padding-inline: 0.6rem; }
figure { gap: 0.7rem; margin: 0; }

.inks { display: flex; width: 100%; }
.inks button { flex: auto; gap: 0.4rem; padding-inline: 0.3rem; }
.inks button::before { content: ""; width: 0.8rem; height: 0.8rem; border-radius: 50%; background: var(--ink); }
.blend { --ink: conic-gradient(#5079c8, #d65a80, #e6b23c, #5079c8); }
.indigo { --ink: #5079c8; }
.rose { --ink: #d65a80; }
.gold { --ink: #e6b23c; }

.slot {
  display: grid;
  place-items: center;
  width: 100%;
  aspect-ratio: 3 / 2;
  border-radius: 4px;
  outline: 1px dashed rgb(210 178 115 / 0.35);
  outline-offset: -8px;
}

.slot p { max-width: 15rem; color: var(--faded); font-style: italic; text-align: center; }

.slot button { display: block; width: 100%; cursor: zoom-in; }
.slot button:disabled { opacity: 1; cursor: default; }

canvas {
  display: block;
  width: 100%;
  height: auto;
  border-radius: 2px;
  box-shadow: 0 0.6rem 1.6rem rgb(0 0 0 / 0.55);
  rotate: 0.8deg;
}

figcaption { color: var(--faded); font-size: 0.88rem; line-height: 1.35; text-align: center; }

@media (prefers-reduced-motion: no-preference) {
  canvas { animation: land 0.5s ease-out; }
}

@keyframes land {
  from { opacity: 0; translate: -3rem 0; rotate: -3deg; }
}
