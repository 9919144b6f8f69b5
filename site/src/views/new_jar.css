.new-jar {
  width: 44rem;
  max-width: calc(100vw - 1.5rem);
}

h2 { margin: 0 }

fieldset {
  display: grid;
  grid-template-columns: repeat(auto-fit, minmax(12rem, 1fr));
  gap: 0.4rem;
  margin: 0;
}

label {
  display: grid;
  grid-template-columns: auto 1fr;
  align-content: start;
  align-items: center;
  gap: 0.15rem 0.5rem;
  width: auto;
  margin: 0;
  padding: 0.45rem 0.6rem;
  border-radius: var(--radius);
  background: #ffffff0d;
  cursor: pointer;
}

label:has(:checked) {
  box-shadow: inset 0 0 0 1.5px var(--primary);
  background: color-mix(in srgb, var(--primary) 16%, transparent);
}

small {
  grid-column: 2;
  padding: 0;
  line-height: 1.3;
}
