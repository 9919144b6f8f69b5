.magnifier {
  display: flex;
  align-items: center;
  gap: 1.1rem;
}

svg {
  flex: none;
  width: 122px;
  height: 122px;
  border: 4px solid #8b8476;
  border-radius: 50%;
  overflow: hidden;
  background: radial-gradient(#a39577, #6b5c43);
  box-shadow: inset 0 0 16px #000a;
}

.unlit { background: radial-gradient(#625a4e, #37322b) }

path {
  fill: none;
  stroke: var(--microbe);
  stroke-linecap: round;
}

@media (prefers-reduced-motion: no-preference) {
  path { animation: swim 2s ease-in-out infinite alternate }
}

@keyframes swim {
  from { transform: translateX(-4px) rotate(-14deg) }
  to { transform: translateX(4px) rotate(14deg) }
}

dl {
  display: grid;
  flex: 1;
  grid-template-columns: auto 1fr;
  gap: 0 0.5rem;
  margin: 0;
  font-size: 0.9rem;
}

dt {
  font-size: inherit;
  color: var(--muted-foreground);
}

dd {
  margin: 0;
  text-align: right;
  font-variant-numeric: tabular-nums;
}
