#!/usr/bin/env node
// Swipes and slips all over the built page's band, none of which may be taken for a swap.
import assert from "node:assert/strict";
import { setTimeout as sleep } from "node:timers/promises";
import { testInTab } from "./chromium.mjs";

// This runs in the page, once it has been redrawn.
async function look() {
  for (let frame = 0; frame < 2; frame++) await new Promise(requestAnimationFrame);
  const all = selector => [...document.querySelectorAll(selector)];
  return {
    turns: all(".entry").map(entry => entry.textContent),
    pressed: all(".seat [aria-pressed=true], .seat [aria-expanded=true]").map(one => one.ariaLabel),
  };
}

const boxOf = selector => document.querySelector(selector).getBoundingClientRect().toJSON();

async function openGale(tab, width, height, mobile) {
  await tab.send("Emulation.setDeviceMetricsOverride", { width, height, deviceScaleFactor: 1, mobile });
  await tab.send("Emulation.setTouchEmulationEnabled", { enabled: mobile });
  await tab.send("Emulation.setEmulatedMedia", {
    features: [{ name: "prefers-reduced-motion", value: "reduce" }],
  });
  await tab.visit("/?wind=gale&march=17");
}

async function slideMouse(tab, [first, ...rest]) {
  const send = (type, point, buttons) =>
    tab.send("Input.dispatchMouseEvent", { type, ...point, button: "left", buttons, clickCount: 1 });
  await send("mousePressed", first, 1);
  for (const point of rest) await send("mouseMoved", point, 1);
  await send("mouseReleased", rest.at(-1), 0);
}

// A finger that rests before it lifts doesn't fling the page.
async function slideFinger(tab, [first, ...rest], pauseMs = 0) {
  const send = (type, ...touchPoints) => tab.send("Input.dispatchTouchEvent", { type, touchPoints });
  await send("touchStart", first);
  await sleep(pauseMs);
  for (const point of rest) await send("touchMove", point);
  await sleep(100);
  await send("touchEnd");
}

const moved = ({ x, y }, [right, down], share = 1) => ({ x: x + right * share, y: y + down * share });

// Points just inside a box's edges and corners, each with the way out.
function waysOut({ x, y, width, height }, inset) {
  const middle = { x: x + width / 2, y: y + height / 2 };
  const ways = [-1, 0, 1].flatMap(right => [-1, 0, 1].map(down => [right, down]));
  return ways
    .filter(([right, down]) => right || down)
    .map(([right, down]) => [
      moved(middle, [right * (width / 2 - inset), down * (height / 2 - inset)]),
      [right, down].map(part => part / Math.hypot(right, down)),
    ]);
}

const onTrombone = "Page on Trombone's stand";

// The last of these strays over other stands before it comes back.
const mouseSlips = [[3], [6], [15.9], [100, 15.9]];

for (const [pointer, width, height, slips] of [
  ["mouse", 1280, 800, mouseSlips],
  ["mouse", 390, 664, mouseSlips],
  ["finger", 390, 664, [[6], [12]]],
]) {
  testInTab(`a ${pointer} that slips off a page has clicked on it, at ${width}`, async tab => {
    await openGale(tab, width, height, pointer === "finger");
    const [slide, inset] = pointer === "finger" ? [slideFinger, 3] : [slideMouse, 1.5];
    for (const [start, way] of waysOut(await tab.run(boxOf, ".trombone .stand"), inset)) {
      for (const slip of slips) {
        // The first press picks the page up, and the second puts it down.
        for (const pressed of [[onTrombone], []]) {
          await slide(tab, [start, ...slip.map(far => moved(start, way, far))]);
          assert.deepEqual({ way, slip, ...(await tab.run(look)) }, { way, slip, turns: [], pressed });
        }
      }
    }
  });
}

testInTab("a mouse that's let go just over 16 pixels away has dragged the page", async tab => {
  await openGale(tab, 1280, 800, false);
  const { x, y } = await tab.run(boxOf, ".trombone .stand");
  await slideMouse(tab, [5, -3, -12].map(right => ({ x: x + right, y: y + 20 })));
  const turns = ["Tenor sax and Trombone: both pegged"];
  assert.deepEqual(await tab.run(look), { turns, pressed: [] });
});

for (const inHand of [[], [".flute .stand"]]) {
  testInTab(`a swipe from anywhere on the band only scrolls, with ${inHand.length} in hand`, async tab => {
    await openGale(tab, 390, 664, true);
    await tab.click("[aria-label='Turn the sound off']");
    for (const control of [".tuba .stand", ".cornet .stand"]) await tab.click(control);
    await tab.press("Escape");
    for (const control of inHand) await tab.click(control);
    const before = await tab.run(look);

    const places = [".flute .stand", ".trombone .stand", ".cornet .stand", ".horn .plate", ".horn .slip"];
    for (const place of places) {
      for (const [way, pauseMs] of [[[0, -120]], [[0, -120], 600], [[0, 120]], [[-70, 0]]]) {
        await tab.run(() => scrollTo(0, 40));
        const { x, y, width, height } = await tab.run(boxOf, place);
        const start = { x: x + width / 2, y: y + height / 2 };
        await slideFinger(tab, [0, 0.25, 0.5, 0.75, 1].map(share => moved(start, way, share)), pauseMs);
        const seen = { ...(await tab.run(look)), scrolled: Math.sign((await tab.run(() => scrollY)) - 40) };
        assert.deepEqual({ place, way, ...seen }, { place, way, ...before, scrolled: Math.sign(0 - way[1]) });
      }
    }
  });
}
