.time-bar {
  display: flex;
  flex-wrap: wrap;
  align-items: center;
  justify-content: center;
  gap: 0.5rem;
  padding: 0.6rem 0.8rem;
  border-top: 5px solid #6b4f36;
  border-radius: 4px 4px 12px 12px;
  background: linear-gradient(#3b2c20, #251c15);
  box-shadow: 0 14px 30px #0008;
}

.day {
  min-width: 4.6rem;
  margin: 0;
  font: 1.2rem var(--font-heading);
  font-variant-numeric: tabular-nums;
}

input {
  flex: 1;
  width: 5rem;
}

.primary { margin-left: auto }
