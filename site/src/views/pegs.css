section { margin-top: 0.8rem; }
header { display: flex; flex-wrap: wrap; align-items: baseline; gap: 0 1rem; }
h2 { font-size: 1.35rem; color: var(--brass); }
p { margin: 0; }

/* The cord. An empty line is as tall as a full one, so that the first proof moves nothing. */
ul, .purpose {
  display: flex;
  height: 9.4rem;
  background: linear-gradient(#8a7350, #54432c) 0 0.85rem / 100% 2px no-repeat;
}

.purpose { justify-content: center; align-items: center; color: var(--faded); font-style: italic; text-align: center; }

ul { gap: 1rem; margin: 0; padding: 1.3rem 0.6rem 0; overflow: auto hidden; list-style: none; scrollbar-width: thin; }
li { position: relative; flex: none; align-self: start; margin: 0; rotate: -1deg; }
li:nth-last-child(even) { rotate: 1.2deg; }

/* The peg. */
li::after {
  content: "";
  position: absolute;
  top: -1rem;
  left: calc(50% - 0.22rem);
  width: 0.44rem;
  height: 1.5rem;
  border-radius: 2px;
  background: linear-gradient(90deg, #c9a66b 42%, #7d6238 50%, #b8935a 58%);
  pointer-events: none;
}

button { display: block; cursor: zoom-in; }

img {
  display: block;
  width: 10.2rem;
  height: 6.8rem;
  border-radius: 2px;
  background: var(--paper);
  box-shadow: 0 0.3rem 0.6rem rgb(0 0 0 / 0.5);
}

small {
  position: absolute;
  right: 0.2rem;
  bottom: 0.2rem;
  padding: 0 0.35rem;
  border-radius: 2px;
  background: #8f2430;
  color: var(--paper);
  pointer-events: none;
}
