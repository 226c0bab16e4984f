canvas {
  grid-area: tray;
  width: 100%;
  height: auto;
  border-radius: 6px;
  box-shadow: 0 1.2rem 3rem rgb(0 0 0 / 0.6);
  cursor: crosshair;
  touch-action: none;
  user-select: none;
}

/* A finger can't scroll from the tray, and here there's no rack beside it to scroll from. So it
   leaves room either at its sides, or above and below it. */
@media (any-pointer: coarse) and (width < 44rem) {
  canvas {
    --room: 56px;
    max-width: max(100% - 2 * var(--room), (100svh - 2 * var(--room)) * 3 / 2);
    justify-self: center;
  }
}

.words { grid-area: words; min-height: 3.2rem; text-align: center; }
.words p { margin: 0; }
#remark { font-size: 1.1rem; font-style: italic; }
#hint { color: var(--faded); font-size: 0.92rem; }

/* There's room for the longest remark, so that the buttons below stay where they are. */
@media (width < 56rem) {
  .words { min-height: 4.5rem; }
}

@media (width < 44rem) {
  .words { min-height: 6rem; }
  #remark { font-size: 1rem; }
}

@media (width < 22rem) {
  .words { min-height: 7rem; }
}
