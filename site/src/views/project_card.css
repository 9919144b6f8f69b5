.project {
  display: grid;
  gap: 0.55rem;
  margin: 0;
  padding: 0.3rem 0 0;
}

.brief {
  display: flex;
  align-items: center;
  gap: 0.75rem;
}

.brief .hint { margin: 0 }

svg {
  flex: none;
  width: 90px;
  height: 80px;
  border-radius: 6px;
  background: #dcc9a0;
  box-shadow: 0 0 0 1px #fff2;
  shape-rendering: crispEdges;
}

path { fill: var(--microbe) }

.stencil {
  display: flex;
  align-items: center;
  gap: 0.4rem;
}

.stencil select { width: 4rem }
.stencil label { margin-left: auto }

.progress {
  display: flex;
  align-items: center;
  gap: 0.5rem;
  font-size: 0.85rem;
  white-space: nowrap;
}

progress {
  flex: 1;
  width: 0;
}

.score { font-variant-numeric: tabular-nums }
.verdict { color: var(--muted-foreground) }
.grown .verdict { color: #b9dc6b }

@media (forced-colors: active) {
  /* The browser draws its own arrow, inside the padding. */
  .stencil select { padding-right: 0 }

  progress {
    forced-color-adjust: none;
    background: Canvas;
    box-shadow: 0 0 0 1px CanvasText;
  }

  progress::-webkit-progress-bar { background: Canvas }
  progress::-webkit-progress-value { background: Highlight }
  progress::-moz-progress-bar { background: Highlight }
}
