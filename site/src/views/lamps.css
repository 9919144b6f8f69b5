.lamp-daylight { --glow: #fff3d6 }
.lamp-amber { --glow: #ffb02e }
.lamp-red { --glow: #ff4b3a }
.lamp-blue { --glow: #5b9bff }
.lamp-off { --glow: #45423d }

/* The stand's margins line each lamp up with its tier of the jar's face. */
.stand {
  position: relative;
  display: grid;
  grid-auto-rows: 1fr;
  margin-block: calc(var(--jar-width) * 66 / 472) calc(var(--jar-width) * 14 / 472);
}

.pole {
  position: absolute;
  inset: 6% auto calc(var(--jar-width) * -14 / 472) 0;
  width: 4px;
  border-radius: 2px;
  background: linear-gradient(90deg, #6d675d, #35322d);
}

.lamp {
  position: relative;
  width: var(--side-width);
  height: 100%;
  opacity: 1;
}

/* The beam. */
.lamp:not(.lamp-off)::before {
  content: "";
  position: absolute;
  inset: 0 -3px 0 34px;
  background: linear-gradient(90deg, color-mix(in srgb, var(--glow) 60%, transparent), color-mix(in srgb, var(--glow) 10%, transparent));
  clip-path: polygon(0 calc(50% - 15px), 100% 0, 100% 100%, 0 calc(50% + 15px));
}

.bulb {
  position: absolute;
  top: calc(50% - 17px);
  left: 6px;
  width: 30px;
  height: 34px;
  border-right: 6px solid var(--glow);
  border-radius: 22px 4px 4px 22px;
  background: linear-gradient(#8b8476, #3d3a34);
  box-shadow: 9px 0 14px -3px var(--glow);
}

/* The arm that holds it out from the pole. */
.bulb::before {
  content: "";
  position: absolute;
  inset: 15px 100% 15px -3px;
  background: #57524a;
}

.lamp:hover .bulb { filter: brightness(1.3) }

.color {
  position: absolute;
  top: calc(50% + 22px);
  left: 14px;
  font-size: 0.66rem;
  color: var(--foreground);
  text-shadow: 0 1px 3px #000;
}

.switches {
  display: grid;
  grid-template-columns: repeat(5, 1fr);
  gap: 0.3rem;
}

.switches button {
  flex-direction: column;
  gap: 0.3rem;
  height: auto;
  padding: 0.45rem 0 0.3rem;
  font-size: 0.75rem;
}

.dot {
  width: 14px;
  height: 14px;
  border-radius: 50%;
  background: var(--glow);
  box-shadow: 0 0 8px var(--glow);
}

@media (forced-colors: active) {
  .dot {
    forced-color-adjust: none;
    box-shadow: 0 0 0 1px ButtonText, 0 0 0 2px ButtonFace;
  }
}
