#!/usr/bin/env node
// The largest shelf, in a browser with its real limits, reloaded at once after each change.
import assert from "node:assert/strict";
import { withPage } from "./helpers/chromium.mjs";
import { eggsIn } from "./helpers/shelf.mjs";

await withPage(async (tab) => {
  const { send, run, until, texts, total, untilAfterDay, pressJar, click, reload, use } = tab;
  const noEggs = await total();

  async function checkAllPhotosAreThere() {
    await click("Time-lapse");
    assert.equal(await run(() => document.querySelector("[aria-label=Moment]").max), "119");
    await click("Back to the jar");
  }

  const eggs = async () => Object.values(await eggsIn(tab, noEggs, checkAllPhotosAreThere));

  // It's dismissed once it's read, so that it can't be taken for the next press's.
  async function checkOnlyMessage(message) {
    assert.deepEqual(await texts(".toast span"), [message]);
    await click("Dismiss");
    await until(() => document.querySelector(".toast") === null);
  }

  await click("Fast");
  await untilAfterDay(30);

  console.log("five copies of a running jar are kept");
  for (let copies = 0; copies < 5; copies++) await click("Copy jar");
  await reload();
  assert.deepEqual(await eggs(), [0, 0, 0, 0, 0, 0]);

  console.log("eggs in three jars and a new name are kept");
  for (const at of [0, 2, 4]) {
    await pressJar(at);
    await use("Egg yolk");
  }

  await click("Rename");
  await send("Input.insertText", { text: "Pond two" });
  await click("Save name");
  await reload();
  assert.deepEqual(await texts("[aria-current=true] .jar-name"), ["Pond two"]);
  assert.deepEqual(await eggs(), [1, 0, 1, 0, 1, 0]);

  console.log("an egg in every jar is kept, while each runs");
  for (let at = 0; at < 6; at++) {
    await pressJar(at);
    await click("Fast");
    await use("Egg yolk");
  }

  await reload();
  assert.deepEqual(await eggs(), [2, 1, 2, 1, 2, 1]);

  console.log("what the tweezers took from every jar stays out, and the eggs stay in");
  for (const message of ["Took out: paper.", "Nothing to take out here."]) {
    for (let at = 0; at < 6; at++) {
      await pressJar(at);
      await use("Tweezers");
      await checkOnlyMessage(message);
    }

    await reload();
  }

  assert.deepEqual(await eggs(), [2, 1, 2, 1, 2, 1]);

  console.log("a jar that's tipped out stays gone");
  await pressJar(1);
  await click("Tip out");
  await click("Tip it out");
  await reload();
  assert.deepEqual(await eggs(), [2, 2, 1, 2, 1]);
});
