// Drives the built site in Chromium, for what a page test can't reach: its samples and its pixels.
// It knows nothing of the game, which is in page.mjs.
import { spawn } from "node:child_process";
import { once } from "node:events";
import { existsSync, mkdtempSync, readFileSync, rmSync } from "node:fs";
import { createServer } from "node:http";
import { tmpdir } from "node:os";
import { delimiter, extname, join } from "node:path";
import { after, test } from "node:test";
import { setTimeout as sleep } from "node:timers/promises";

const { CHROME_PATH, PATH, SITE, STET_NO_BROWSER_SANDBOX } = process.env;
const patienceMs = 60_000;
const contentTypes = { ".html": "text/html", ".js": "text/javascript", ".css": "text/css" };

function findChromium() {
  const names = ["chromium", "chromium-browser", "google-chrome", "chrome-headless-shell"];
  const places = names.flatMap(name => PATH.split(delimiter).map(folder => join(folder, name)));
  const found = CHROME_PATH ?? places.find(existsSync);
  if (!found) throw new Error("Put Chromium on PATH, or pass --script-env CHROME_PATH.");
  return found;
}

const profile = mkdtempSync(join(tmpdir(), "chromium-"));
const flags = ["--headless", "--remote-debugging-pipe", "--disable-background-networking"];
if (STET_NO_BROWSER_SANDBOX) flags.push("--no-sandbox");
const browser = spawn(findChromium(), [...flags, `--user-data-dir=${profile}`], {
  stdio: ["ignore", "ignore", "ignore", "pipe", "pipe"],
});

const server = createServer((request, response) => {
  const { pathname } = new URL(request.url, "http://127.0.0.1");
  const file = join(SITE, pathname === "/" ? "index.html" : pathname);
  if (!existsSync(file)) return response.writeHead(404).end();
  response.writeHead(200, { "content-type": contentTypes[extname(file)] ?? "text/plain" });
  response.end(readFileSync(file));
});
await once(server.listen(0, "127.0.0.1"), "listening");

after(async () => {
  server.close();
  send("Browser.close");
  await once(browser, "exit");
  rmSync(profile, { recursive: true, force: true, maxRetries: 10 });
});

// Chromium reads calls from one pipe and answers on another, each as JSON that ends in a zero byte.
const answers = [];
let unread = "";
browser.stdio[4].setEncoding("utf8").on("data", chunk => {
  const messages = (unread + chunk).split("\0");
  unread = messages.pop();
  for (const message of messages.map(text => JSON.parse(text))) answers[message.id]?.(message);
});

async function send(method, params = {}, sessionId) {
  browser.stdio[3].write(`${JSON.stringify({ id: answers.length, method, params, sessionId })}\0`);
  const { result, error } = await new Promise(resolve => answers.push(resolve));
  if (error) throw new Error(`${method}: ${error.message}`);
  return result;
}

// This runs in the page. Its timers wait for `releaseTimers`, so that a playing stays on its first
// step however slow the machine is.
function holdTimers() {
  const realSetTimeout = setTimeout;
  const released = new Promise(resolve => (window.releaseTimers = resolve));
  window.setTimeout = (callback, ms) =>
    realSetTimeout(ms > 0 && ms < 1000 ? () => released.then(callback) : callback, ms);
}

// This runs in the page.
async function keepPixels(name, png) {
  const bytes = Uint8Array.from(atob(png), character => character.charCodeAt(0));
  const image = await createImageBitmap(new Blob([bytes]));
  const canvas = new OffscreenCanvas(image.width, image.height);
  const pen = canvas.getContext("2d", { willReadFrequently: true });
  pen.drawImage(image, 0, 0);
  (window.screenshots ??= {})[name] = pen;
}

const callOf = (inPage, values) => `(${inPage})(...${JSON.stringify(values)})`;

class Tab {
  #hasTouch = false;

  constructor(sessionId) {
    this.send = (method, params) => send(method, params, sessionId);
  }

  addTouchScreen() {
    this.#hasTouch = true;
    return this.send("Emulation.setTouchEmulationEnabled", { enabled: true });
  }

  // A touch screen is a phone's, whose scroll bars take no room.
  resize(width, height, deviceScaleFactor = 1) {
    const screen = { width, height, deviceScaleFactor, mobile: this.#hasTouch };
    return this.send("Emulation.setDeviceMetricsOverride", screen);
  }

  emulateMedia(settings) {
    const features = Object.entries(settings).map(([name, value]) => ({ name, value }));
    return this.send("Emulation.setEmulatedMedia", { features });
  }

  // Has `setUp` run in each page before the page's own scripts do.
  prepare(setUp, ...values) {
    return this.send("Page.addScriptToEvaluateOnNewDocument", { source: callOf(setUp, values) });
  }

  visit(address) {
    return this.send("Page.navigate", { url: `http://127.0.0.1:${server.address().port}${address}` });
  }

  async back() {
    const { entries, currentIndex } = await this.send("Page.getNavigationHistory");
    await this.send("Page.navigateToHistoryEntry", { entryId: entries[currentIndex - 1].id });
  }

  // Calls a function in the page, where it has only its arguments.
  async run(inPage, ...values) {
    const { result, exceptionDetails } = await this.send("Runtime.evaluate", {
      expression: callOf(inPage, values),
      awaitPromise: true,
      returnByValue: true,
      userGesture: true, // Without one, the browser's sound never wakes.
    });
    if (exceptionDetails) throw new Error(result.description);
    return result.value;
  }

  async waitFor(selector) {
    const deadline = Date.now() + patienceMs;
    while (!(await this.run(wanted => document.querySelector(wanted) !== null, selector))) {
      if (Date.now() > deadline) throw new Error(`Nothing came to match ${selector}.`);
      await sleep(20);
    }
  }

  // These two go by the page's own clock.
  waitASecond() {
    return this.run(() => new Promise(resolve => setTimeout(resolve, 1000)));
  }

  waitForFrames(count) {
    return this.run(async left => {
      while (left-- > 0) await new Promise(requestAnimationFrame);
    }, count);
  }

  releaseTimers() {
    return this.run(() => window.releaseTimers());
  }

  textsOf(selector) {
    return this.run(all => [...document.querySelectorAll(all)].map(one => one.textContent), selector);
  }

  async count(selector) {
    return (await this.textsOf(selector)).length;
  }

  // A box is a place in the window.
  boxesOf(selector) {
    const inPage = all => [...document.querySelectorAll(all)].map(one => one.getBoundingClientRect().toJSON());
    return this.run(inPage, selector);
  }

  async boxOf(selector) {
    return (await this.boxesOf(selector))[0];
  }

  scrolled() {
    return this.run(() => scrollY);
  }

  scrollTo(top) {
    return this.run(top => scrollTo({ top, behavior: "instant" }), top);
  }

  // Leaves a canvas's context in the page, as `screenshots[name]`, where its pixels are quick to read.
  async screenshot(name, box) {
    const clip = box && { ...box, scale: 1 };
    const { data } = await this.send("Page.captureScreenshot", { clip, optimizeForSpeed: true });
    await this.run(keepPixels, name, data);
  }

  // Takes controls, or lists of them, in turn. It neither scrolls nor moves the mouse.
  async click(...selectors) {
    for (const selector of selectors.flat()) {
      await this.waitFor(`${selector}:not(:disabled)`);
      await this.run(wanted => document.querySelector(wanted).click(), selector);
    }
  }

  async press(...keys) {
    for (const key of keys) {
      for (const type of ["keyDown", "keyUp"]) await this.send("Input.dispatchKeyEvent", { type, key });
    }
  }

  // A point that's just inside the first match.
  async pointIn(selector) {
    const { x, y } = await this.boxOf(selector);
    return { x: x + 9, y: y + 9 };
  }

  moveMouse(point) {
    return this.send("Input.dispatchMouseEvent", { type: "mouseMoved", ...point });
  }

  // Presses at the first point, and lets go at the last.
  async slideMouse(points) {
    const send = (type, point, buttons) =>
      this.send("Input.dispatchMouseEvent", { type, ...point, button: "left", buttons, clickCount: 1 });
    await send("mousePressed", points[0], 1);
    for (const point of points.slice(1)) await send("mouseMoved", point, 1);
    await send("mouseReleased", points.at(-1), 0);
  }

  // A finger that rests before it lifts doesn't fling the page.
  async slideFinger([first, ...rest], pauseMs = 0) {
    const send = (type, ...touchPoints) => this.send("Input.dispatchTouchEvent", { type, touchPoints });
    await send("touchStart", first);
    await sleep(pauseMs);
    for (const point of rest) await send("touchMove", point);
    await sleep(100);
    await send("touchEnd");
  }
}

// Each test gets a blank tab, with storage of its own.
export function testInTab(title, steps) {
  test(title, { timeout: 2 * patienceMs }, async () => {
    const context = await send("Target.createBrowserContext");
    const { targetId } = await send("Target.createTarget", { url: "about:blank", ...context });
    const { sessionId } = await send("Target.attachToTarget", { targetId, flatten: true });
    const tab = new Tab(sessionId);
    await tab.send("Page.enable");
    await tab.prepare(holdTimers);
    try {
      await steps(tab);
    } finally {
      await send("Target.disposeBrowserContext", context);
    }
  });
}
