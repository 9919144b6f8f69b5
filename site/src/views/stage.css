.stage {
  display: flex;
  justify-content: center;
}

.jar { position: relative }

canvas {
  display: block;
  width: var(--jar-width);
  border-radius: 12px;
  cursor: crosshair;
}

/* With any other tool, a finger can scroll the page. */
.brushing { touch-action: none }

svg {
  position: absolute;
  inset: 0;
  width: 100%;
  pointer-events: none;
}

.reach {
  fill: none;
  stroke: #fff;
  stroke-width: 0.2;
  filter: drop-shadow(0 0 0.2px #000);
  opacity: 0;
}

.pinned,
.jar:has(:focus-visible) .reach,
.jar:hover .reach { opacity: 1 }

.outline {
  fill: none;
  stroke: #fffc;
  stroke-width: 0.18;
  stroke-linecap: square;
  filter: drop-shadow(0 0 0.15px #000);
}
