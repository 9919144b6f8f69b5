.oxygen { --tint: #8cc8f0 }
.sulfide { --tint: #e6d04a }
.sulfate { --tint: #9aa6e0 }
.granules { --tint: #f6f0d8 }
.iron-sulfide { --tint: #77726c }
.egg { --tint: #f09a38 }

.total,
dd {
  font-variant-numeric: tabular-nums;
  color: var(--foreground);
}

.bar {
  display: flex;
  height: 10px;
  border-radius: 5px;
  overflow: hidden;
}

.bar span { background: var(--tint) }

.forms {
  display: grid;
  grid-template-columns: 1fr 1fr;
  gap: 0 1rem;
  margin: 0.45rem 0 0;
  font-size: 0.8rem;
}

.forms div {
  display: flex;
  justify-content: space-between;
}

dt { color: var(--muted-foreground) }
dd { margin: 0 }

dt::before {
  content: "● ";
  color: var(--tint);
}

/* The gauge's margins line it up with the jar's face. */
.gauge {
  position: relative;
  width: var(--side-width);
  margin-block: calc(var(--jar-width) * 66 / 472) calc(var(--jar-width) * 14 / 472);
  border-left: 1px solid #fff3;
}

.gauge svg {
  position: absolute;
  width: 100%;
  height: 100%;
}

polygon {
  fill: color-mix(in srgb, var(--tint) 22%, transparent);
  stroke: color-mix(in srgb, var(--tint) 80%, transparent);
  vector-effect: non-scaling-stroke;
}

line {
  stroke: #fff6;
  stroke-dasharray: 2 3;
  vector-effect: non-scaling-stroke;
}

.gauge span {
  position: absolute;
  left: 6px;
  font-size: 0.72rem;
  white-space: nowrap;
  color: var(--tint);
}

.gauge span.oxygen { top: -1.4em }
.gauge span.sulfide { bottom: 0.4em }

@media (forced-colors: active) {
  .bar {
    forced-color-adjust: none;
    box-shadow: 0 0 0 1px CanvasText;
  }

  dt::before {
    forced-color-adjust: none;
    -webkit-text-stroke: 1px CanvasText;
  }

  polygon,
  line { stroke: CanvasText }
}
