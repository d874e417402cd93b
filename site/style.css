@import "stet/look";

@palette { color: #5ff0a8; gray: cool }

html,
body {
  background: #04070f;
  overscroll-behavior: none;
}

main {
  position: fixed;
  inset: 0;
  overflow: hidden;
}

.sky {
  position: absolute;
  inset: 0;
  width: 100%;
  height: 100%;
  cursor: crosshair;
  touch-action: none;
}
