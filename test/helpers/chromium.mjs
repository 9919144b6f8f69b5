// Opens the built site in Chromium, for what Stet's page tests can't do.
import { spawn } from "node:child_process";
import { EventEmitter, once } from "node:events";
import { mkdtemp, readFile, rm } from "node:fs/promises";
import { createServer } from "node:http";
import { tmpdir } from "node:os";
import { extname, join } from "node:path";
import { setTimeout as sleep } from "node:timers/promises";

const types = { ".html": "text/html", ".js": "text/javascript", ".css": "text/css" };

// A request for /stall is left for the test to answer.
const serve = (stalls) => async (request, response) => {
  if (request.url === "/stall") return stalls.emit("stall", () => response.end());
  if (request.url === "/blank") return response.writeHead(200, { "content-type": "text/html" }).end();
  const path = request.url === "/" ? "/index.html" : request.url;
  const body = await readFile(join(process.env.SITE, path)).catch(() => null);
  response.writeHead(body ? 200 : 404, { "content-type": types[extname(path)] ?? "text/plain" });
  response.end(body);
};

// Returns a function that sends one command of the DevTools protocol, and gives its answer.
function connect(browser) {
  const waiting = new Map();
  let lastId = 0, unread = "";
  browser.stdio[4].setEncoding("utf8").on("data", (text) => {
    const messages = (unread + text).split("\0");
    unread = messages.pop();
    for (const message of messages.map((line) => JSON.parse(line))) waiting.get(message.id)?.(message);
  });

  return (method, params, sessionId) => new Promise((resolve, reject) => {
    waiting.set(++lastId, ({ result, error }) => error ? reject(Error(error.message)) : resolve(result));
    browser.stdio[3].write(JSON.stringify({ id: lastId, method, params, sessionId }) + "\0");
  });
}

// These two run in the page, so they're sent there as text.
const shownDay = () => Number(document.querySelector(".day").textContent.replace("Day ", ""));
const findButton = (label) => [...document.querySelectorAll("button")]
  .find((button) => (button.ariaLabel ?? button.textContent) === label);

// A tab in a window of its own. `send` gives it a command, and `run` calls a function in it.
async function openTab(command, url) {
  const { targetId } = await command("Target.createTarget", { url: "about:blank", newWindow: true });
  const { sessionId } = await command("Target.attachToTarget", { targetId, flatten: true });
  const send = (method, params) => command(method, params, sessionId);
  const run = async (code, ...args) => {
    const expression = `(${code})(...${JSON.stringify(args)})`;
    const answer = await send("Runtime.evaluate", { expression, awaitPromise: true, returnByValue: true });
    if (answer.exceptionDetails) throw Error(answer.result.description);
    return answer.result.value;
  };

  // A page that's still loading can't answer.
  async function until(condition, ...args) {
    const deadline = Date.now() + 90_000;
    while (!await run(condition, ...args).catch(() => false)) {
      if (Date.now() > deadline) throw Error(`it never came true that ${condition} ${args}`);
      await sleep(20);
    }
  }

  const shows = (selector) => until((selector) => !window.isGoing && document.querySelector(selector) !== null, selector);
  const texts = (selector) => run((selector) => [...document.querySelectorAll(selector)].map((it) => it.textContent), selector);
  const total = async () => Number((await texts(".total"))[0].replace(/\D/g, ""));
  const pressJar = (at) => run((at) => document.querySelectorAll(".shelved")[at].click(), at);
  const jarBox = () => run(() => document.querySelector(".jar canvas").getBoundingClientRect().toJSON());
  const day = () => run(shownDay);
  const untilAfterDay = (day) => until(`(day) => (${shownDay})() > day`, day);
  const onButton = (label, code) => run(`(label) => (${code})((${findButton})(label))`, label);
  const buttonBox = (label) => onButton(label, (button) => button.getBoundingClientRect().toJSON());
  const isEnabled = (label) => onButton(label, (button) => !button.disabled);

  // This doesn't move the mouse.
  const click = (label) => onButton(label, (button) => button.click());

  async function reload() {
    await run(() => { window.isGoing = true; location.reload(); });
    await shows(".jar canvas");
  }

  // Uses a tool in the middle of the jar.
  async function use(tool) {
    await click(tool);
    const box = await jarBox();
    const press = { x: box.x + box.width / 2, y: box.y + box.height / 2, button: "left", clickCount: 1 };
    await send("Input.dispatchMouseEvent", { type: "mousePressed", ...press });
    await send("Input.dispatchMouseEvent", { type: "mouseReleased", ...press });
  }

  async function close() {
    await command("Target.closeTarget", { targetId });
    while ((await command("Target.getTargets")).targetInfos.some((it) => it.targetId === targetId)) await sleep(20);
  }

  await send("Emulation.setDeviceMetricsOverride", { width: 1366, height: 820, deviceScaleFactor: 1, mobile: false });
  await send("Page.navigate", { url });
  return {
    send, run, until, shows, texts, total, day, untilAfterDay, jarBox, buttonBox, isEnabled,
    pressJar, click, use, reload, close,
  };
}

// Calls `steps` with a new browser, whose `open` gives a tab once the page shows a jar.
export async function withBrowser(steps, moreFlags = []) {
  const stalls = new EventEmitter();
  const server = createServer(serve(stalls)).listen(0, "127.0.0.1");
  await once(server, "listening");
  const profile = await mkdtemp(join(tmpdir(), "mud-"));

  // Chromium won't start as root with its sandbox on. It only ever loads this site.
  const flags = ["--headless", "--remote-debugging-pipe", `--user-data-dir=${profile}`, ...moreFlags];
  if (process.getuid?.() === 0) flags.push("--no-sandbox");
  const browser = spawn(process.env.CHROME_PATH || process.env.CHROME || "chromium", flags, {
    stdio: ["ignore", "ignore", "ignore", "pipe", "pipe"],
    timeout: 300_000,
  });

  const exited = once(browser, "exit");
  const command = connect(browser);
  const origin = `http://127.0.0.1:${server.address().port}`;
  async function open() {
    const tab = await openTab(command, origin);
    await tab.shows(".jar canvas");
    return tab;
  }

  // A tab that shares the site's storage, but doesn't run its page.
  async function openBlank() {
    const tab = await openTab(command, `${origin}/blank`);
    await tab.until(() => location.pathname === "/blank");
    return tab;
  }

  // Waits for a page to ask for /stall, and gives the function that answers it.
  const nextStall = async () => (await once(stalls, "stall"))[0];

  try {
    await Promise.race([
      steps({ open, openBlank, nextStall, command }),
      exited.then(() => { throw Error("Chromium stopped early"); }),
    ]);
  } finally {
    browser.kill();
    await exited;
    server.closeAllConnections();
    server.close();
    await rm(profile, { recursive: true, force: true, maxRetries: 5 });
  }
}

export const withPage = (steps, moreFlags) => withBrowser(async ({ open }) => steps(await open()), moreFlags);

// Runs each case in a browser of its own. They're mostly waiting, so they run side by side.
export const inBrowsers = (cases) => Promise.all(Object.entries(cases).map(([name, steps]) => withBrowser(steps).then(
  () => console.log(name),
  (error) => {
    console.log(`FAILED: ${name}\n${error.stack}`);
    process.exitCode = 1;
  },
)));
