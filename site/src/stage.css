.sky,
.guides {
  position: absolute;
  inset: 0;
  width: 100%;
  height: 100%;
}

.sky {
  cursor: crosshair;
  touch-action: none;
  user-select: none;
}

.sky.with-wind { cursor: grab }
.sky.with-erase { cursor: pointer }
.sky.with-shape { cursor: move }

.guides {
  fill: none;
  stroke: white;
  stroke-linecap: round;
  pointer-events: none;
}

polyline { vector-effect: non-scaling-stroke }

.aim {
  stroke-width: 2;
  stroke-dasharray: 0 9;
  opacity: 0.6;
}

.with-erase + .guides .aim { stroke: #ffb0b8; stroke-width: 3; opacity: 0.9 }

.mark {
  stroke-width: 2;
  stroke-linejoin: round;
  opacity: 0.75;
}

.trail {
  stroke: #ffe3a8;
  stroke-width: 2;
  opacity: 0.7;
}

/* The mask keeps only the corners of this frame. */
.viewfinder {
  position: absolute;
  inset: 0.5rem;
  border: 2px solid var(--recording);
  border-radius: 0.5rem;
  mask:
    linear-gradient(to right, #000 2.5rem, #0000 0 calc(100% - 2.5rem), #000 0) intersect,
    linear-gradient(#000 2.5rem, #0000 0 calc(100% - 2.5rem), #000 0);
  pointer-events: none;
}
