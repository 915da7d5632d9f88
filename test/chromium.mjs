// Drives the built site in Chromium, for what a page test can't reach: its samples and its pixels.
import { spawn } from "node:child_process";
import { once } from "node:events";
import { existsSync, mkdtempSync, readFileSync, rmSync } from "node:fs";
import { createServer } from "node:http";
import { tmpdir } from "node:os";
import { delimiter, extname, join } from "node:path";
import { after, test } from "node:test";
import { setTimeout as sleep } from "node:timers/promises";

const { CHROME_PATH, PATH, SITE, STET_NO_BROWSER_SANDBOX } = process.env;
const patienceMs = 60_000;
const contentTypes = { ".html": "text/html", ".js": "text/javascript", ".css": "text/css" };

function findChromium() {
  const names = ["chromium", "chromium-browser", "google-chrome", "chrome-headless-shell"];
  const places = names.flatMap(name => PATH.split(delimiter).map(folder => join(folder, name)));
  const found = CHROME_PATH ?? places.find(existsSync);
  if (!found) throw new Error("Put Chromium on PATH, or pass --script-env CHROME_PATH.");
  return found;
}

const profile = mkdtempSync(join(tmpdir(), "chromium-"));
const flags = ["--headless", "--remote-debugging-pipe", "--disable-background-networking"];
if (STET_NO_BROWSER_SANDBOX) flags.push("--no-sandbox");
const browser = spawn(findChromium(), [...flags, `--user-data-dir=${profile}`], {
  stdio: ["ignore", "ignore", "ignore", "pipe", "pipe"],
});

const server = createServer((request, response) => {
  const { pathname } = new URL(request.url, "http://127.0.0.1");
  const file = join(SITE, pathname === "/" ? "index.html" : pathname);
  if (!existsSync(file)) return response.writeHead(404).end();
  response.writeHead(200, { "content-type": contentTypes[extname(file)] ?? "text/plain" });
  response.end(readFileSync(file));
});
await once(server.listen(0, "127.0.0.1"), "listening");

after(async () => {
  server.close();
  send("Browser.close");
  await once(browser, "exit");
  rmSync(profile, { recursive: true, force: true, maxRetries: 10 });
});

// Chromium reads calls from one pipe and answers on another, each as JSON that ends in a zero byte.
const answers = [];
let unread = "";
browser.stdio[4].setEncoding("utf8").on("data", chunk => {
  const messages = (unread + chunk).split("\0");
  unread = messages.pop();
  for (const message of messages.map(text => JSON.parse(text))) answers[message.id]?.(message);
});

async function send(method, params = {}, sessionId) {
  browser.stdio[3].write(`${JSON.stringify({ id: answers.length, method, params, sessionId })}\0`);
  const { result, error } = await new Promise(resolve => answers.push(resolve));
  if (error) throw new Error(`${method}: ${error.message}`);
  return result;
}

// This runs in the page. Its timers wait for `releaseTimers`, so that a playing stays on its first
// step however slow the machine is.
function holdTimers() {
  const realSetTimeout = setTimeout;
  const released = new Promise(resolve => (window.releaseTimers = resolve));
  window.setTimeout = (callback, ms) =>
    realSetTimeout(ms > 0 && ms < 1000 ? () => released.then(callback) : callback, ms);
}

class Tab {
  constructor(sessionId) {
    this.send = (method, params) => send(method, params, sessionId);
  }

  // Has `setUp` run in each page before the page's own scripts do.
  prepare(setUp) {
    return this.send("Page.addScriptToEvaluateOnNewDocument", { source: `(${setUp})()` });
  }

  async visit(address) {
    await this.send("Page.navigate", { url: `http://127.0.0.1:${server.address().port}${address}` });
    await this.waitFor(".roll");
  }

  // Goes to another page, and presses Back so long afterward. The browser has to have kept this one.
  async leaveFor(ms) {
    await this.run(() => (window.wasKept = true));
    const { entries, currentIndex } = await this.send("Page.getNavigationHistory");
    await this.send("Page.navigate", { url: `http://127.0.0.1:${server.address().port}/icon.svg` });
    await this.waitFor("pre");
    await sleep(ms);
    await this.send("Page.navigateToHistoryEntry", { entryId: entries[currentIndex].id });
    await this.waitFor(".roll");
    if (!(await this.run(() => window.wasKept))) throw new Error("Back loaded the page afresh.");
  }

  // Calls a function in the page, where it has only its arguments.
  async run(inPage, ...values) {
    const { result, exceptionDetails } = await this.send("Runtime.evaluate", {
      expression: `(${inPage})(...${JSON.stringify(values)})`,
      awaitPromise: true,
      returnByValue: true,
      userGesture: true, // Without one, the browser's sound never wakes.
    });
    if (exceptionDetails) throw new Error(result.description);
    return result.value;
  }

  async waitFor(selector) {
    const deadline = Date.now() + patienceMs;
    while (!(await this.run(wanted => document.querySelector(wanted) !== null, selector))) {
      if (Date.now() > deadline) throw new Error(`Nothing came to match ${selector}.`);
      await sleep(20);
    }
  }

  async click(selector) {
    await this.waitFor(`${selector}:not(:disabled)`);
    await this.run(wanted => document.querySelector(wanted).click(), selector);
  }

  async press(key) {
    for (const type of ["keyDown", "keyUp"]) await this.send("Input.dispatchKeyEvent", { type, key });
  }

  // Pencils in the name at this place in a page's menu, and closes the menu.
  async mark(instrument, place) {
    await this.click(`.seat.${instrument} .slip`);
    await this.click(`[role=menuitemcheckbox]:nth-of-type(${place})`);
    await this.waitFor(`.seat.${instrument} .names`);
    await this.send("Input.dispatchKeyEvent", { type: "keyDown", key: "Escape" });
    await this.waitFor("body:not(:has([role=menu]))");
  }

  async cue(instruments, bar) {
    for (const instrument of instruments) await this.click(`.seat.${instrument} .musician`);
    await this.click(`[role=tab]:nth-of-type(${bar})`);
    await this.click("button.cue");
  }
}

// Each test gets a blank tab, with storage of its own.
export function testInTab(title, steps) {
  test(title, { timeout: 2 * patienceMs }, async () => {
    const context = await send("Target.createBrowserContext");
    const { targetId } = await send("Target.createTarget", { url: "about:blank", ...context });
    const { sessionId } = await send("Target.attachToTarget", { targetId, flatten: true });
    const tab = new Tab(sessionId);
    await tab.send("Page.enable");
    await tab.prepare(holdTimers);
    try {
      await steps(tab);
    } finally {
      await send("Target.disposeBrowserContext", context);
    }
  });
}
