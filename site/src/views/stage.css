.stage {
  display: flex;
  justify-content: center;
}

canvas {
  display: block;
  width: var(--jar-width);
}
