// What the scripts about keeping the shelf share.

export const messages = (tab) => tab.texts(".toast, .alert");

// How many eggs each jar has had, by its name. `noEggs` is the sulfur in a jar that has had none.
// `checkJar` is called while each is on the bench.
export async function eggsIn(tab, noEggs, checkJar) {
  const eggs = {};
  for (const [at, name] of (await tab.texts(".jar-name")).entries()) {
    await tab.pressJar(at);
    eggs[name] = (await tab.total() - noEggs) / 420_000;
    await checkJar?.();
  }

  return eggs;
}

// Fills the site's localStorage to its last character, as another page on the same host might.
export const fillLocalStorage = (tab) => tab.run(() => {
  let filler = localStorage.getItem("filler") ?? "";
  for (let size = 2 ** 23; size >= 1; size /= 2) {
    try {
      const longer = filler + "x".repeat(size);
      localStorage.setItem("filler", longer);
      filler = longer;
    } catch {}
  }
});
