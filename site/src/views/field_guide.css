ul {
  display: grid;
  gap: 0.25rem;
  margin: 0;
  padding: 0;
}

li {
  display: grid;
  grid-template-columns: auto auto 1fr;
  column-gap: 0.55rem;
  margin: 0;
  line-height: 1.3;
}

.swatch {
  grid-row: span 2;
  width: 10px;
  border-radius: 5px;
  background: var(--microbe);
  box-shadow: inset 0 0 0 1px #fff3;
}

strong { font-weight: 500 }

small {
  font-size: 0.8rem;
  color: var(--muted-foreground);
}

.share,
.outlook {
  text-align: right;
  font-variant-numeric: tabular-nums;
}

.alive { color: #b9dc6b }

@media (forced-colors: active) {
  .swatch {
    forced-color-adjust: none;
    box-shadow: 0 0 0 1px CanvasText;
  }
}
