// What the scripts about several tabs share.
import { withBrowser } from "./chromium.mjs";

// Runs each case in a browser of its own. They're mostly waiting, so they run side by side.
export const inBrowsers = (cases) => Promise.all(Object.entries(cases).map(([name, steps]) => withBrowser(steps).then(
  () => console.log(name),
  (error) => {
    console.log(`FAILED: ${name}\n${error.stack}`);
    process.exitCode = 1;
  },
)));

export const messages = (tab) => tab.texts(".toast, .alert");

// How many eggs each jar has had, by its name. `noEggs` is the sulfur in a jar that has had none.
export async function eggsIn(tab, noEggs) {
  const eggs = {};
  for (const [at, name] of (await tab.texts(".jar-name")).entries()) {
    await tab.pressJar(at);
    eggs[name] = (await tab.total() - noEggs) / 420_000;
  }

  return eggs;
}

// Fills the site's localStorage to its last character, as another page on the same host might.
export const fillLocalStorage = (tab) => tab.run(() => {
  let filler = localStorage.getItem("filler") ?? "";
  for (let size = 2 ** 23; size >= 1; size /= 2) {
    try {
      const longer = filler + "x".repeat(size);
      localStorage.setItem("filler", longer);
      filler = longer;
    } catch {}
  }
});
