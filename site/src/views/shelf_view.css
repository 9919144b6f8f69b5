section.shelf { gap: 0 }

/* A wooden back, with a plank that the jars stand on and their labels hang from. */
.jars {
  --headroom: 76px;
  --plank: 14px;

  position: relative;
  display: grid;
  grid-template-columns: repeat(6, minmax(0, 1fr));
  margin: 0 0 0.35rem;
  padding: 0 2px;
  list-style: none;
  border-radius: 6px 6px 0 0;
  background:
    linear-gradient(#0008, #0000 45%) top / 100% var(--headroom) no-repeat,
    repeating-linear-gradient(90deg, #2e231a 0 47px, #1f1812 47px 49px) top / 100% var(--headroom) no-repeat;
}

.jars::before {
  content: "";
  position: absolute;
  inset: var(--headroom) -4px auto;
  height: var(--plank);
  border-radius: 2px 2px 4px 4px;
  background: linear-gradient(#96704b 0 2px, #6b4f36 2px, #4a3625);
  box-shadow: 0 4px 7px #0009;
}

li {
  margin: 0;
  padding: 0;
}

/* The ring that a jar would stand on. */
.vacancy::before {
  content: "";
  display: block;
  width: 38px;
  height: 7px;
  margin: calc(var(--headroom) - 7px) auto 0;
  border: 1px solid #ffffff24;
  border-radius: 50%;
}

.shelved {
  position: relative;
  display: flex;
  flex-direction: column;
  align-items: center;
  justify-content: start;
  gap: 0;
  width: 100%;
  height: 100%;
  padding: 0 3px;
  border-radius: 6px;
  font-size: 0.76rem;
  line-height: 1.2;
  text-align: center;
  white-space: normal;
}

.shelved[aria-current="true"] {
  background: radial-gradient(50% 90% at 50% 100%, #e9a23b99, #e9a23b00) top / 100% var(--headroom) no-repeat;
}

.glass {
  position: relative;
  flex: none;
  width: 40px;
  height: 68px;
  margin-block: calc(var(--headroom) - 68px) calc(var(--plank) + 4px);
  padding: 6px 1px 1px;
  border: 1px solid #d7f0eb80;
  border-radius: 9px 9px 6px 6px;
  background: #bee1dc21;
}

/* The rim, and the shine. */
.glass::before,
.glass::after {
  content: "";
  position: absolute;
}

.glass::before {
  inset: -5px 3px 100%;
  border: inherit;
  border-radius: 3px;
  background: #c8e8e238;
}

.glass::after {
  inset: 0;
  border-radius: inherit;
  background: linear-gradient(90deg, #0005, #fff4 14%, #fff0 30%, #0000 70%, #0006);
}

.shelved:hover .glass { filter: brightness(1.2) }

canvas {
  display: block;
  width: 100%;
  height: 100%;
  border-radius: 0 0 4px 4px;
}

.jar-name {
  max-width: 100%;
  overflow: clip;
  overflow-wrap: anywhere;
  font-weight: 500;
}

[aria-current="true"] .jar-name { color: var(--primary-text) }

.jar-day {
  color: var(--muted-foreground);
  font-variant-numeric: tabular-nums;
}

/* A brass plate on the plank's edge. */
.plate {
  position: absolute;
  top: calc(var(--headroom) + 2px);
  padding-inline: 3px;
  border-radius: 2px;
  font: 600 9px / 11px var(--font-sans);
  white-space: nowrap;
  color: #251c15;
  background: linear-gradient(#f3c878, #e0a040);
}

@media (forced-colors: active) {
  .shelved[aria-current="true"] { background: Highlight }

  [aria-current="true"] :is(.jar-name, .jar-day) { color: HighlightText }
}
