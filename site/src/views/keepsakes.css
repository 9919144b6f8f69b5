.buttons {
  display: flex;
  flex-wrap: wrap;
  gap: 0.3rem;
}

button {
  flex: auto;
  gap: 0.3rem;
  padding-inline: 0.45rem;
  font-size: 0.85rem;
}
