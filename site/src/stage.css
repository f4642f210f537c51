canvas {
  display: block;
  width: 100%;
  aspect-ratio: 4 / 3;
  border-radius: 12px;
  background: #2c2f35;
  touch-action: none;
  user-select: none;
}

canvas.aiming { cursor: move }
canvas.aiming.over-handle { cursor: grab }
