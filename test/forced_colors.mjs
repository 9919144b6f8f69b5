#!/usr/bin/env node
// What can be seen in dark and light high-contrast themes, judged by the pixels.
import assert from "node:assert/strict";
import { withPage } from "./helpers/chromium.mjs";

// These run in the page, on a screenshot.
async function load(png) {
  const bitmap = await createImageBitmap(new Blob([Uint8Array.fromBase64(png)]));
  const pen = new OffscreenCanvas(bitmap.width, bitmap.height).getContext("2d", { willReadFrequently: true });
  pen.drawImage(bitmap, 0, 0);
  const brightness = (color) => color
    .map((part) => part <= 10 ? part / 3295 : ((part / 255 + 0.055) / 1.055) ** 2.4)
    .reduce((sum, part, at) => sum + part * [0.2126, 0.7152, 0.0722][at], 0.05);

  window.colorsIn = ({ x, y, width, height }, margin = 0) => {
    const { data } = pen.getImageData(x - margin, y - margin, width + 2 * margin, height + 2 * margin);
    return Array.from({ length: data.length / 4 }, (_, at) => [...data.slice(at * 4, at * 4 + 3)]);
  };

  window.colorAt = ({ x, y, width, height }) => colorsIn({ x: x + width / 2, y: y + height / 2, width: 1, height: 1 })[0];
  window.contrastOf = (colors) => {
    const levels = colors.map(brightness);
    return levels.reduce((a, b) => Math.max(a, b)) / levels.reduce((a, b) => Math.min(a, b));
  };

  window.boxesOf = (selector) => [...document.querySelectorAll(selector)].map((it) => it.getBoundingClientRect());
}

// Lists whatever can't be made out, in the open dialog or else the page: any words, any mark that
// has none, and any chosen control whose background is like the rest.
function hardToSee() {
  const found = [];
  const root = document.querySelector("dialog") ?? document.querySelector("main");
  const isShown = (it) => it.checkVisibility() && !it.closest("[inert], :disabled, option, .sr-only");
  const isInWindow = (box) => box.width >= 1 && box.height >= 1 && box.bottom <= innerHeight;
  for (const element of [...root.querySelectorAll(":not(svg, svg *)")].filter(isShown)) {
    for (const node of element.childNodes) {
      if (!(node instanceof Text) || node.data.trim() === "") continue;
      const range = new Range();
      range.selectNode(node);
      const box = range.getBoundingClientRect();

      // A lone digit's strokes are too thin to fill a pixel, so this is under the usual 4.5.
      if (isInWindow(box) && contrastOf(colorsIn(box)) < 4) found.push(`"${node.data}"`);
    }

    const box = element.getBoundingClientRect();
    if (element.matches("span:empty:not(.bar *), .bar, progress, input") && isInWindow(box)) {
      if (contrastOf(colorsIn(box, 1)) < 3) found.push(`${element.localName}.${element.classList[0]}`);
    }

    if (element.matches("[aria-pressed=true], [aria-selected=true], [aria-current=true]")) {
      const nearEdge = colorAt({ x: box.x + 3, y: box.y, width: 0, height: box.height });
      const page = colorAt({ x: 1, y: 1, width: 0, height: 0 });
      if (contrastOf([nearEdge, page]) < 3) found.push(`that ${element.ariaLabel ?? element.textContent} is chosen`);
    }
  }

  return found;
}

await withPage(async ({ send, run, until, untilAfterDay, buttonBox, click }) => {
  async function look() {
    // One fade may set off another. Only the magnifier's cells never stop.
    await until(async () => {
      for (let i = 0; i < 2; i++) await new Promise(requestAnimationFrame);
      return document.getAnimations().every((it) => it.effect.getTiming().iterations === Infinity);
    });
    await run(load, (await send("Page.captureScreenshot")).data);
  }

  const faults = new Set();
  const check = (isRight, what) => { if (!isRight) faults.add(what); };
  const contrasts = (selector, margin) => run((selector, margin) => boxesOf(selector).map((box) => contrastOf(colorsIn(box, margin))), selector, margin);
  const middles = (selector) => run((selector) => boxesOf(selector).filter((box) => box.width > 8).map(colorAt).join(" "), selector);

  await click("Fast");
  await untilAfterDay(8);
  for (const button of ["Pause", "Copy jar", "Initial"]) await click(button);
  await look();
  const trueColors = await middles(".swatch, .bar span");

  for (const scheme of ["dark", "light"]) {
    const features = { "forced-colors": "active", "prefers-color-scheme": scheme, "prefers-reduced-motion": "reduce" };
    await send("Emulation.setEmulatedMedia", { features: Object.entries(features).map(([name, value]) => ({ name, value })) });
    await look();

    for (const [selector, margin, count] of [
      [".choices > [aria-pressed=true], .switches [aria-pressed=true]", -5, 2],
      [".tip", 1, 3],
      ["progress", 2, 1],
      [".bar", 2, 1],
      [".swatch", 2, 6],
    ]) {
      const found = await contrasts(selector, margin);
      check(found.length === count && found.every((contrast) => contrast >= 4.5), `${scheme}: ${selector} can't be seen`);
    }

    check(await middles(".swatch, .bar span") === trueColors, `${scheme}: the microbes or the sulfur have lost their colors`);

    // The bar's ends are the part that's done and the part that isn't.
    const ends = await run(() => {
      const [{ x, y, width, height }] = boxesOf("progress");
      return contrastOf([x + 5, x + width - 5].map((x) => colorAt({ x, y, width: 0, height })));
    });
    check(ends >= 3, `${scheme}: the progress bar doesn't show how far it has come`);

    // A letter is whole if a far wider list shows no more of it.
    for (const letter of ["w", "a"]) {
      const pictures = [];
      for (const width of ["9rem", ""]) {
        await run((letter, width) => Object.assign(document.querySelector("select"), { value: letter }).style.width = width, letter, width);
        await look();
        pictures.push(await run(() => colorsIn({ ...boxesOf("select")[0].toJSON(), width: 36 }, -5).join(" ")));
      }

      check(pictures[0] === pictures[1], `${scheme}: the letter ${letter} is cut off`);
    }

    // Each of these is pressed in turn, and the mouse stays on it.
    for (const button of [
      "Egg yolk", "Fine brush", "All lamps: Off", "Landscape", "Time-lapse", "Back to the jar", "New jar", "Cancel",
      "Rename", "Cancel", "Tip out", "Keep it", "How it works", "Close", "Wrap", "All lamps: Daylight", "Initial",
    ]) {
      const { x, y } = await buttonBox(button);
      await send("Input.dispatchMouseEvent", { type: "mouseMoved", x: x + 8, y: y + 8 });
      await click(button);
      if (button === "Time-lapse") await click("Stop");
      await look();
      for (const what of await run(hardToSee)) faults.add(`${scheme}: ${what} can't be seen`);
    }
  }

  assert.deepEqual([...faults], []);
  console.log("all that's on the page can be seen in both themes");
});
