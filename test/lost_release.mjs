#!/usr/bin/env node
// What the page does when the browser never reports that a mouse was let go.
import assert from "node:assert/strict";
import { withPage } from "./helpers/chromium.mjs";

await withPage(async ({ send, run, total, jarBox, isEnabled, click }) => {
  const settle = () => run(async () => {
    for (let i = 0; i < 2; i++) await new Promise(requestAnimationFrame);
  });

  // Where the middle of a patch is in the window.
  async function place([column, row]) {
    const box = await jarBox();
    const scale = box.width / 472;
    return { x: box.x + (24 + column * 8) * scale, y: box.y + (70 + row * 8) * scale };
  }

  // `buttons` has 1 for the main button, and 2 for the right one.
  async function mouse(type, at, buttons, more = {}) {
    const button = type !== "mouseMoved" || buttons & 1 ? "left" : buttons ? "right" : "none";
    await send("Input.dispatchMouseEvent", { type, ...await place(at), button, buttons, ...more });
    await settle();
  }

  const press = (at) => mouse("mousePressed", at, 1, { clickCount: 1 });
  const drag = (to) => mouse("mouseMoved", to, 1);
  const hover = (to) => mouse("mouseMoved", to, 0);
  const release = (at) => mouse("mouseReleased", at, 0, { clickCount: 1 });

  // The canvas is read once the page has had time to paint it.
  const readCanvas = (...args) => settle().then(() => run(...args));

  // The color at the middle of each patch of a row. In a paused jar, only foil changes it.
  const colorsAlong = (row) => readCanvas((row) => {
    const pixels = document.querySelector(".jar canvas").getContext("2d").getImageData(0, 70 + row * 8, 472, 1).data;
    return Array.from({ length: 54 }, (_, column) => pixels.slice((24 + column * 8) * 4).slice(0, 3).join());
  }, row);

  const picture = () => readCanvas(() => document.querySelector(".jar canvas").toDataURL());

  await click("Pause");

  console.log("a stroke ends where the mouse last was with its button held, as one step to undo");
  const bare = await colorsAlong(50);
  await press([10, 50]);
  await drag([20, 50]);
  await hover([45, 50]);
  const wrapped = await colorsAlong(50);
  assert.notEqual(wrapped[15], bare[15], "column 15 is covered");
  assert.deepEqual(wrapped.slice(30, 46), bare.slice(30, 46), "columns 30 to 45 are bare");
  assert.ok(await isEnabled("Undo"));
  await click("Undo");
  assert.deepEqual(await colorsAlong(50), bare);
  assert.ok(!await isEnabled("Peel all") && !await isEnabled("Undo"));

  let luck = 1;
  const below = (limit) => (luck = luck * 48271 % 2147483647) % limit;
  const anywhere = () => [below(54), 15 + below(75)];
  const offTheJar = [62, 50];

  // What may follow a release that's lost at `last`. None of it is a press on the jar.
  const sequels = {
    "it moves over the jar": async (last) => {
      await hover(anywhere());
      await hover(last);
    },
    "it moves, and the release comes late": async (last) => {
      await hover([last[0] + 1, last[1]]);
      await release(last);
    },
    "it leaves the jar, is pressed there and is dragged back": async (last) => {
      await hover(offTheJar);
      await press(offTheJar);
      await drag(last);
      await release(last);
    },
    "it moves with just the right button held": async (last) => {
      await mouse("mouseMoved", anywhere(), 2);
      await mouse("mouseMoved", last, 2);
      await release(last);
    },
  };

  for (const [name, sequel] of Object.entries(sequels)) {
    for (const [tool, start] of [["Wrap", "Peel all"], ["Peel", "Wrap all"]]) {
      console.log(`${tool} does just what it would have with the release, if ${name}`);
      await click(start);
      await click(tool);
      const before = await picture();
      const path = Array.from({ length: 1 + below(4) }, anywhere);
      const pictures = [];
      for (const ending of [release, sequel]) {
        await press(path[0]);
        for (const spot of path.slice(1)) await drag(spot);
        await ending(path.at(-1));
        pictures.push(await picture());
        await click("Undo");
        assert.ok(await picture() === before, "the stroke is one step to undo");
      }

      assert.ok(pictures[0] !== before && pictures[0] === pictures[1], "the foil is the same");
    }

    console.log(`a snack is called off, if ${name}`);
    await click("Egg yolk");
    const [before, spot] = [await total(), anywhere()];
    await press(spot);
    await sequel(spot);
    assert.equal(await total(), before);
    await press(spot);
    await release(spot);
    assert.notEqual(await total(), before);
  }

  // Each of these draws along row 50 from column 27 to 35, and calls `midway` at column 31.
  const others = {
    "a pen": async (midway) => {
      const pen = (type, column, buttons) => mouse(type, [column, 50], buttons, { pointerType: "pen" });
      await pen("mousePressed", 27, 1);
      await pen("mouseMoved", 31, 1);
      await midway();
      await pen("mouseMoved", 35, 1);
      await pen("mouseReleased", 35, 0);
    },
    "a finger": async (midway) => {
      const touch = async (type, ...columns) => {
        const touchPoints = await Promise.all(columns.map((column) => place([column, 50])));
        await send("Input.dispatchTouchEvent", { type, touchPoints });
        await settle();
      };

      await touch("touchStart", 27);
      await touch("touchMove", 31);
      await midway();
      await touch("touchMove", 35);
      await touch("touchEnd");
    },
    "the keys": async (midway) => {
      await hover([27, 50]);
      await run(() => document.querySelector(".jar canvas").focus());
      for (let column = 27; column < 35; column++) {
        if (column === 31) await midway();
        await send("Input.dispatchKeyEvent", { type: "keyDown", key: "ArrowRight", modifiers: 8 });
      }

      await send("Input.dispatchKeyEvent", { type: "keyUp", key: "Shift" });
      await settle();
    },
  };

  await click("Peel all");
  await click("Wrap");
  const before = await picture();
  await press([27, 50]);
  await drag([35, 50]);
  await release([35, 50]);
  const line = await picture();
  await click("Undo");
  for (const [name, draw] of Object.entries(others)) {
    console.log(`an idle mouse doesn't end a stroke by ${name}`);
    await draw(() => hover(anywhere()));
    assert.ok(await picture() === line, "the line is whole");
    await click("Undo");
    assert.ok(await picture() === before, "the stroke is one step to undo");
  }
});
