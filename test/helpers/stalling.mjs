// What test/stalled_save.mjs and slow/stalled_save.mjs share. They check that wherever a tab stalls
// in a save, the shelf is afterward just as a later tab left it.
import assert from "node:assert/strict";
import { setTimeout as sleep } from "node:timers/promises";
import { eggsIn, fillLocalStorage, messages } from "./shelf.mjs";

// Holds up the page, as a busy loop would, just before the nth time that it changes localStorage
// or uses IndexedDB. By then it has made any check that it was going to.
function stallAtStep(steps) {
  window.stepsLeft = steps;
  if (window.isWatched) return;
  window.isWatched = true;
  for (const [type, name] of [[Storage, "setItem"], [Storage, "removeItem"], [IDBDatabase, "transaction"]]) {
    const original = type.prototype[name];
    type.prototype[name] = function (...args) {
      if (--window.stepsLeft === 0) {
        const request = new XMLHttpRequest();
        request.open("GET", "/stall", false);
        request.send();
      }

      return original.apply(this, args);
    };
  }
}

// A page that may be going saves at once, in every way that it has.
const beginSave = (tab) => tab.run(() => {
  setTimeout(() => document.dispatchEvent(new Event("visibilitychange", { bubbles: true })));
});

async function addEgg(tab, at) {
  await tab.pressJar(at);
  await tab.use("Egg yolk");
}

// Tries each step in turn, until the save ends before it gets that far.
export const atEveryStep = ({ isFull, saves, closes }) => async ({ open, nextStall }) => {
  const first = await open();
  const noEggs = await first.total();
  for (const button of ["Pause", "Copy jar"]) await first.click(button);
  let eggs = { "Jar 1": 0, "Jar 2": 0 };
  for (let step = 1; ; step++) {
    await beginSave(first);
    await sleep(500);
    if (isFull) await fillLocalStorage(first);
    await addEgg(first, 0);
    await first.run(stallAtStep, step);
    const stalled = nextStall();
    await beginSave(first);
    const wake = await Promise.race([stalled, sleep(3000)]);
    if (!wake) return assert.ok(step > 3, "a save has several steps");

    // Only the egg that the first tab was saving may be lost.
    const second = await open();
    const found = await eggsIn(second, noEggs);
    assert.deepEqual(await messages(second), [], `at step ${step}`);
    assert.ok([0, 1].includes(found["Jar 1"] - eggs["Jar 1"]) && found["Jar 2"] === eggs["Jar 2"], `at step ${step}`);

    // Every other time, it leaves alone the jar whose file the first tab is replacing.
    eggs = found;
    await addEgg(second, step % 2);
    eggs[`Jar ${step % 2 + 1}`] += 1;
    if (saves) {
      await beginSave(second);
      await sleep(isFull ? 2000 : 500);
    }

    if (closes) await second.close();
    wake();
    await first.shows(".empty-bench");
    await sleep(300);
    if (!closes) assert.deepEqual(await second.texts(".jar-name"), Object.keys(eggs), `at step ${step}`);

    await first.click("Tend it here");
    await first.shows(".jar canvas");
    assert.deepEqual([await messages(first), await eggsIn(first, noEggs)], [[], eggs], `at step ${step}`);
    if (!closes) await second.close();
  }
};
