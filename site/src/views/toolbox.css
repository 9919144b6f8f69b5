.choices {
  display: flex;
  gap: 0.3rem;
}

.choices > button { flex: 1 }

.segmented button {
  width: 2rem;
  padding: 0;
}

.tip {
  aspect-ratio: 1;
  border-radius: 50%;
  background: currentColor;
}

.actions {
  display: flex;
  flex-wrap: wrap;
  align-items: center;
  margin-top: 0.35rem;
}

.actions button { padding-inline: 0.45rem }
.actions label { margin-left: auto }
