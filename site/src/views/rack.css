.rack { grid-area: rack; display: flex; flex-direction: column; gap: 0.3rem; }

.tool {
  display: grid;
  justify-items: center;
  gap: 0.15rem;
  padding: 0.55rem 0 0.35rem;
  border: 1px solid transparent;
  border-radius: 0.5rem;
  color: var(--faded);
  font-size: 0.9rem;
}

.tool :global(svg) { width: 1.5rem; height: 1.5rem; color: var(--hue); stroke-width: 1.5; }
.tool:hover { background: rgb(255 255 255 / 0.05); }

.tool[aria-pressed="true"] {
  border-color: color-mix(in srgb, var(--hue) 60%, transparent);
  background: color-mix(in srgb, var(--hue) 14%, transparent);
  color: var(--paper);
}

.flame { --hue: #ffa04d; }
.water { --hue: #7cc4e4; }
.ink { --hue: #a3a6ee; }
.wax { --hue: #e8666c; }
.lace { --hue: #f3e6dc; }
.rice { --hue: #e5d59a; }
.brush { --hue: #b3c4a0; }
.indigo { --hue: #5079c8; }
.rose { --hue: #d65a80; }
.gold { --hue: #e6b23c; }

.pigments { display: flex; justify-content: center; align-items: center; }

.pigment {
  flex: none;
  width: 1.5rem;
  height: 1.5rem;
  min-height: 0;
  border-radius: 50%;
  background: radial-gradient(circle, var(--hue) 0.45rem, transparent 0.5rem);
}

.pigment[aria-pressed="true"] { box-shadow: inset 0 0 0 1.5px var(--paper); }

@media (width < 44rem) {
  .rack { display: grid; grid-template-columns: repeat(4, 1fr); }
  .pigment { width: 1.75rem; height: 1.75rem; }
}
