.jar-warning {
  margin: 0;
  font-size: 0.85rem;
  line-height: 1.4;
  color: var(--primary-text);
}
