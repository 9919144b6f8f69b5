#!/usr/bin/env node
// The browser's Back button may bring back a page as it was left, which has given up the shelf.
import assert from "node:assert/strict";
import { setTimeout as sleep } from "node:timers/promises";
import { withPage } from "./helpers/chromium.mjs";
import { eggsIn, messages } from "./helpers/shelf.mjs";

// Just after a copy, Chromium sometimes loads the page afresh instead, so one try waits a little.
for (const pause of [0, 1000]) {
  await withPage(async (tab) => {
    console.log(`the shelf comes back by itself, with an egg that was buried ${pause} ms after a copy`);
    const noEggs = await tab.total();
    for (const button of ["Pause", "Copy jar"]) await tab.click(button);
    await sleep(pause);
    await tab.use("Egg yolk");
    await tab.run(() => location.assign("/blank"));
    await tab.until(() => location.pathname === "/blank");
    await tab.run(() => { setTimeout(() => history.back()); });
    await tab.shows(".jar canvas");

    assert.equal((await tab.texts("[aria-label=Resume]")).length, 1, "the jar is paused");
    assert.equal(await tab.total(), noEggs + 420_000);
    assert.deepEqual(await messages(tab), []);
    assert.deepEqual(await eggsIn(tab, noEggs), { "Jar 1": 1, "Jar 2": 0 });
  });
}
