.choices {
  display: flex;
  gap: 0.3rem;
}

.choices > button {
  flex: 1;
  gap: 0.25rem;
  padding-inline: 0.3rem;
}

.segmented button {
  width: 1.7rem;
  padding: 0;
}

.tip {
  aspect-ratio: 1;
  border-radius: 50%;
  background: currentColor;
}

.actions {
  display: flex;
  flex-wrap: wrap;
  align-items: center;
  margin-top: 0.35rem;
}

.actions button { padding-inline: 0.45rem }
.actions label { margin-left: auto }

/* Three buttons stand over two, since a third row would push the score off a laptop's screen. */
.snacks {
  display: grid;
  grid-template-columns: repeat(6, 1fr);
  gap: 0.3rem;
}

.snacks button {
  grid-column: span 2;
  gap: 0.25rem;
  padding-inline: 0.3rem;
}

.snacks button:nth-child(n + 4) { grid-column: span 3 }

/* The hint changes with the snack, so it keeps room for the longest. */
.snacks + .hint { min-height: 4.2em }

@media (forced-colors: active) {
  .tip { background: ButtonText }
  [aria-pressed="true"] .tip { background: HighlightText }
}
