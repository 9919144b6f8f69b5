.time-bar {
  display: flex;
  container-type: inline-size;
  align-items: center;
  justify-content: center;
  gap: 0.35rem;
  padding: 0.6rem;
  white-space: nowrap;
  border-top: 5px solid #6b4f36;
  border-radius: 4px 4px 12px 12px;
  background: linear-gradient(#3b2c20, #251c15);
  box-shadow: 0 14px 30px #0008;
}

.day {
  min-width: 4.6rem;
  margin: 0;
  font: 1.2rem var(--font-heading);
  font-variant-numeric: tabular-nums;
}

input {
  flex: 1;
  width: 5rem;
}

.primary { margin-left: auto }

/* A narrow bar still fits on one line. */
@container (width < 440px) {
  .day {
    min-width: 3.4rem;
    font-size: 1rem;
  }

  button:not(.icon) {
    padding-inline: 0.4rem;
    font-size: 0.8rem;
  }

  .primary :global(svg) { display: none }
}
