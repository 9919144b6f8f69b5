#!/usr/bin/env node
// What the page does when the browser never reports that a mouse was let go.
import assert from "node:assert/strict";
import { withPage } from "./chromium.mjs";

await withPage(async ({ send, run }) => {
  const settle = () => run(async () => {
    for (let i = 0; i < 2; i++) await new Promise(requestAnimationFrame);
  });

  // Presses a button without moving the mouse, and returns false if it's disabled.
  async function click(label) {
    const isEnabled = await run((label) => {
      const button = [...document.querySelectorAll("button")]
        .find((button) => (button.ariaLabel ?? button.textContent) === label);
      const isEnabled = !button.disabled;
      button.click();
      return isEnabled;
    }, label);
    await settle();
    return isEnabled;
  }

  // Sends an event at the middle of a patch. `buttons` has 1 for the main button, and 2 for the right.
  async function mouse(type, [column, row], buttons, more = {}) {
    const box = await run(() => document.querySelector("canvas").getBoundingClientRect().toJSON());
    const scale = box.width / 472;
    const [x, y] = [box.x + (24 + column * 8) * scale, box.y + (70 + row * 8) * scale];
    const button = type !== "mouseMoved" || buttons & 1 ? "left" : buttons ? "right" : "none";
    await send("Input.dispatchMouseEvent", { type, x, y, button, buttons, ...more });
    await settle();
  }

  const press = (at) => mouse("mousePressed", at, 1, { clickCount: 1 });
  const drag = (to) => mouse("mouseMoved", to, 1);
  const hover = (to) => mouse("mouseMoved", to, 0);
  const release = (at) => mouse("mouseReleased", at, 0, { clickCount: 1 });

  // The color at the middle of each patch of a row. In a paused jar, only foil changes it.
  const colorsAlong = (row) => run((row) => {
    const pixels = document.querySelector("canvas").getContext("2d").getImageData(0, 70 + row * 8, 472, 1).data;
    return Array.from({ length: 54 }, (_, column) => pixels.slice((24 + column * 8) * 4).slice(0, 3).join());
  }, row);

  while (!await run(() => document.querySelector("canvas") !== null)) await new Promise((go) => setTimeout(go, 50));
  await click("Pause");

  console.log("a stroke ends where the mouse last was with its button held, as one step to undo");
  const bare = await colorsAlong(50);
  await press([10, 50]);
  await drag([20, 50]);
  await hover([45, 50]);
  const wrapped = await colorsAlong(50);
  assert.notEqual(wrapped[15], bare[15], "column 15 is covered");
  assert.deepEqual(wrapped.slice(30, 46), bare.slice(30, 46), "columns 30 to 45 are bare");
  assert.ok(await click("Undo"));
  assert.deepEqual(await colorsAlong(50), bare);
  assert.ok(!await click("Peel all") && !await click("Undo"));
});
