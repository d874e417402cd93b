.sky,
.guides {
  position: absolute;
  inset: 0;
  width: 100%;
  height: 100%;
}

.sky {
  cursor: crosshair;
  touch-action: none;
  user-select: none;
}

.sky.with-wind { cursor: grab }
.sky.with-erase { cursor: pointer }

.guides {
  fill: none;
  stroke: white;
  stroke-linecap: round;
  pointer-events: none;
}

polyline { vector-effect: non-scaling-stroke }

.aim {
  stroke-width: 2;
  stroke-dasharray: 0 9;
  opacity: 0.6;
}

.with-erase + .guides .aim { stroke: #ffb0b8; stroke-width: 3; opacity: 0.9 }

.trail {
  stroke: #ffe3a8;
  stroke-width: 2;
  opacity: 0.7;
}
