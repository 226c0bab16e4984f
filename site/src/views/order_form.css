form {
  position: relative;
  display: grid;
  grid-template-columns: 8.5rem 8.5rem 9.5rem 4.2rem auto;
  align-items: end;
  gap: 0.5rem;
  max-width: none;
}

button { align-self: end; }
label { gap: 0.1rem; color: var(--faded); font-size: 0.85rem; }
input { min-width: 0; width: 100%; color: var(--paper); font-size: 1rem; }

/* The message hangs below the form, so that it moves nothing when it appears. */
p { position: absolute; top: 100%; margin: 0; font-size: 0.85rem; }

@media (width < 44rem) {
  form { width: 100%; grid-template-columns: 1fr 4.2rem calc(50% - 4.95rem); }
  label:nth-of-type(2) { grid-column: span 2; }
  button { width: 100%; }
}
