#!/usr/bin/env node
// Two tabs in sight at once, when the first stalls or the site's localStorage is full.
import assert from "node:assert/strict";
import { setTimeout as sleep } from "node:timers/promises";
import { inBrowsers } from "./helpers/chromium.mjs";
import { eggsIn, fillLocalStorage, messages } from "./helpers/shelf.mjs";

// Lets a tab run for nine seconds, and then keeps it busy for twelve.
async function runAndStall(tab, meanwhile) {
  await sleep(9000);
  const woken = tab.run(() => { for (const end = Date.now() + 12_000; Date.now() < end;); });
  const result = await meanwhile();
  await woken;
  await tab.shows(".empty-bench");
  await sleep(2000);
  return result;
}

const cases = {
  async "a tab that wakes from a stall harms nothing that a later one saved"({ open }) {
    const first = await open();
    const noEggs = await first.total();
    for (let copies = 0; copies < 2; copies++) await first.click("Copy jar");
    await runAndStall(first, async () => {
      const second = await open();
      await second.click("Pause");
      await second.use("Egg yolk");
      await second.click("Copy jar");
      await sleep(6000);
      await second.close();
    });

    const third = await open();
    assert.deepEqual(await messages(third), []);
    assert.deepEqual(await eggsIn(third, noEggs), { "Jar 1": 1, "Jar 2": 0, "Jar 3": 0, "Jar 4": 1 });
  },

  async "a tab that wakes from a stall leaves the shelf with the later one"({ open }) {
    const first = await open();
    const total = await first.total();
    const second = await runAndStall(first, open);
    assert.deepEqual(await second.texts(".jar-name"), ["Jar 1"]);
    const dayBefore = await second.day();
    await second.reload();
    assert.deepEqual([await messages(second), await second.total()], [[], total]);
    assert.ok(await second.day() >= dayBefore, "the jar is no younger");
  },

  async "tabs take turns with the shelf when localStorage is full"({ open, openBlank }) {
    const earlier = await open();
    const noEggs = await earlier.total();
    for (const button of ["Pause", "Copy jar"]) await earlier.click(button);
    await sleep(6000);
    await earlier.close();
    await fillLocalStorage(await openBlank());

    const [first, second] = [await open(), await open()];
    await second.pressJar(1);
    await second.use("Egg yolk");
    await second.click("Copy jar");
    await sleep(6000);
    assert.deepEqual(await messages(second), []);
    await second.close();

    if ((await first.texts(".empty-bench")).length > 0) await first.click("Tend it here");
    await first.shows(".jar canvas");
    await first.pressJar(0);
    await first.use("Egg yolk");
    await sleep(6000);
    await first.reload();
    assert.deepEqual(await messages(first), []);
    assert.deepEqual(await eggsIn(first, noEggs), { "Jar 1": 1, "Jar 2": 1, "Jar 3": 1 });
  },
};

await inBrowsers(cases);
