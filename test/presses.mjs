#!/usr/bin/env node
// Swipes and slips all over the built page's band, none of which may be taken for a swap.
import assert from "node:assert/strict";
import { testInTab } from "./chromium.mjs";
import { gale, open, plate, slip, stand, swap, withoutMotion } from "./page.mjs";

// This runs in the page.
function namePressed() {
  const pressed = document.querySelectorAll(".seat [aria-pressed=true], .seat [aria-expanded=true]");
  return [...pressed].map(one => one.ariaLabel);
}

async function look(tab) {
  await tab.waitForFrames(2);
  return { turns: await tab.textsOf(".entry"), pressed: await tab.run(namePressed) };
}

const moved = ({ x, y }, [right, down], share = 1) => ({ x: x + right * share, y: y + down * share });

// Points just inside a box's edges and corners, each with the way out.
function waysOut({ x, y, width, height }, inset) {
  const middle = { x: x + width / 2, y: y + height / 2 };
  const ways = [-1, 0, 1].flatMap(right => [-1, 0, 1].map(down => [right, down]));
  return ways
    .filter(([right, down]) => right || down)
    .map(([right, down]) => [
      moved(middle, [right * (width / 2 - inset), down * (height / 2 - inset)]),
      [right, down].map(part => part / Math.hypot(right, down)),
    ]);
}

const onTrombone = "Page on Trombone's stand";

// The last of these strays over other stands before it comes back.
const mouseSlips = [[3], [6], [15.9], [100, 15.9]];

for (const [pointer, width, height, slips] of [
  ["mouse", 1280, 800, mouseSlips],
  ["mouse", 390, 664, mouseSlips],
  ["finger", 390, 664, [[6], [12]]],
]) {
  testInTab(`a ${pointer} that slips off a page has clicked on it, at ${width}`, async tab => {
    const hasTouch = pointer === "finger";
    await open(tab, gale, { hasTouch, screen: [width, height], media: withoutMotion });
    const slide = points => (hasTouch ? tab.slideFinger(points) : tab.slideMouse(points));
    const inset = hasTouch ? 3 : 1.5;
    for (const [start, way] of waysOut(await tab.boxOf(stand("trombone")), inset)) {
      for (const path of slips) {
        // The first press picks the page up, and the second puts it down.
        for (const pressed of [[onTrombone], []]) {
          await slide([start, ...path.map(far => moved(start, way, far))]);
          assert.deepEqual({ way, path, ...(await look(tab)) }, { way, path, turns: [], pressed });
        }
      }
    }
  });
}

testInTab("a mouse that's let go just over 16 pixels away has dragged the page", async tab => {
  await open(tab, gale, { screen: [1280, 800], media: withoutMotion });
  const { x, y } = await tab.boxOf(stand("trombone"));
  await tab.slideMouse([5, -3, -12].map(right => ({ x: x + right, y: y + 20 })));
  const turns = ["Tenor sax and Trombone: both pegged"];
  assert.deepEqual(await look(tab), { turns, pressed: [] });
});

for (const inHand of [[], [stand("flute")]]) {
  testInTab(`a swipe from anywhere on the band only scrolls, with ${inHand.length} in hand`, async tab => {
    await open(tab, gale, { hasTouch: true, screen: [390, 664], media: withoutMotion, sound: "off" });
    await tab.click(swap("tuba", "cornet"));
    await tab.press("Escape");
    await tab.click(inHand);
    const before = await look(tab);

    const places = [stand("flute"), stand("trombone"), stand("cornet"), plate("horn"), slip("horn")];
    for (const place of places) {
      for (const [way, pauseMs] of [[[0, -120]], [[0, -120], 600], [[0, 120]], [[-70, 0]]]) {
        await tab.scrollTo(40);
        const { x, y, width, height } = await tab.boxOf(place);
        const start = { x: x + width / 2, y: y + height / 2 };
        await tab.slideFinger([0, 0.25, 0.5, 0.75, 1].map(share => moved(start, way, share)), pauseMs);
        const seen = { ...(await look(tab)), scrolled: Math.sign((await tab.scrolled()) - 40) };
        assert.deepEqual({ place, way, ...seen }, { place, way, ...before, scrolled: Math.sign(0 - way[1]) });
      }
    }
  });
}
