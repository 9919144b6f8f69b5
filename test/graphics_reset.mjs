#!/usr/bin/env node
// Every picture comes back by itself after the browser resets its graphics.
import assert from "node:assert/strict";
import { setTimeout as sleep } from "node:timers/promises";
import { withBrowser } from "./helpers/chromium.mjs";

// With these, a GPU that's run in software draws the canvases, so they're lost when it crashes.
const gpuFlags = [
  "--use-angle=swiftshader", "--ignore-gpu-blocklist", "--enable-gpu-rasterization", "--enable-unsafe-swiftshader", "--enable-gpu",
];

// Each canvas's picture. It's read from a copy, since a canvas that's read may leave the GPU.
const pictures = (tab) => tab.run(() => [...document.querySelectorAll("canvas")].map((canvas) => {
  const copy = Object.assign(document.createElement("canvas"), { width: canvas.width, height: canvas.height });
  copy.getContext("2d", { willReadFrequently: true }).drawImage(canvas, 0, 0);
  return copy.toDataURL();
}));

// Whether the middle of the jar is gray and bright.
const showsFoil = (tab) => tab.run(() => {
  const pen = new OffscreenCanvas(1, 1).getContext("2d");
  pen.drawImage(document.querySelector(".jar canvas"), -236, -400);
  const [red, green, blue] = pen.getImageData(0, 0, 1, 1).data;
  return red > 120 && Math.abs(red - green) < 10 && Math.abs(red - blue) < 15;
});

async function expectSamePictures(tab, mishap) {
  const before = await pictures(tab);
  await mishap();
  const areSame = async () => (await pictures(tab)).map((picture, at) => picture === before[at]);
  for (let tries = 0; tries < 50 && (await areSame()).includes(false); tries++) await sleep(200);
  assert.deepEqual(await areSame(), [true, true, true], "the two small pictures and the bench are as they were");
}

await withBrowser(async ({ open, command }) => {
  const tab = await open();
  async function reset() {
    await tab.run(() => {
      window.isRestored = false;
      document.querySelector(".jar canvas").addEventListener("contextrestored", () => window.isRestored = true);
    });
    await command("Browser.crashGpuProcess");
    await tab.until(() => window.isRestored);
  }

  console.log("a paused jar, its foil and the shelf come back");
  for (const button of ["Pause", "Wrap all", "Copy jar"]) await tab.click(button);
  await expectSamePictures(tab, reset);
  await tab.click("Resume");
  await tab.untilAfterDay(2);
  assert.ok(await showsFoil(tab), "the foil is still in sight");

  console.log("the time-lapse's picture comes back, and then the foil");
  for (const button of ["Time-lapse", "Stop"]) await tab.click(button);
  await expectSamePictures(tab, reset);
  await tab.click("Back to the jar");
  assert.ok(await showsFoil(tab), "the foil is still in sight");
}, gpuFlags);

// A browser restores each canvas in its own time, and until then it draws as a blank.
await withBrowser(async ({ open }) => {
  const tab = await open();
  await tab.send("Page.enable");
  await tab.send("Page.addScriptToEvaluateOnNewDocument", { source: `(${() => {
    window.pens = new Set();
    for (const { prototype } of [HTMLCanvasElement, OffscreenCanvas]) {
      const { getContext } = prototype;
      prototype.getContext = function (...args) {
        const pen = getContext.apply(this, args);
        pens.add(pen);
        return pen;
      };
    }
  }})()` });
  for (const button of ["Pause", "Wrap all", "Copy jar"]) await tab.click(button);
  await tab.reload();
  await tab.until(() => pens.size >= 5);
  const count = await tab.run(() => (window.pagePens = [...pens]).length);

  for (let last = 0; last < count; last++) {
    console.log(`of all the ${count} canvases, in sight or not, number ${last + 1} is restored last`);
    await expectSamePictures(tab, () => tab.run(async (last) => {
      const settle = async () => { for (let i = 0; i < 3; i++) await new Promise(requestAnimationFrame); };
      const restore = (pen) => {
        pen.reset();
        pen.canvas.dispatchEvent(new Event("contextrestored"));
      };

      const late = pagePens[last];
      late.reset();
      late.putImageData = late.drawImage = () => {};
      for (const pen of pagePens) if (pen !== late) restore(pen);
      await settle();
      delete late.putImageData;
      delete late.drawImage;
      restore(late);
      await settle();
    }, last));
  }
});
