#!/usr/bin/env node
// Checks that a playing leaves the built page still if its picture is in sight, though the page's
// contents get shorter. Unlike sight.mjs, this leaves the browser's scroll anchoring on.
import assert from "node:assert/strict";
import { testInTab } from "./chromium.mjs";

// This runs in the page, once the browser has had time to scroll and to tell the page so.
async function measure() {
  for (let frame = 0; frame < 3; frame++) await new Promise(requestAnimationFrame);
  const { top, bottom } = document.querySelector(".roll").getBoundingClientRect();
  const box = selector => document.querySelector(selector).getBoundingClientRect();
  return {
    scrolled: scrollY,
    top,
    isInSight: top >= 0 && bottom <= innerHeight,
    blankAbove: Math.round(box("#stage").bottom - box(".podium, .finale").bottom),
    blankBelow: Math.round(document.documentElement.scrollHeight - scrollY - box("main").bottom),
  };
}

function resize(tab, width, height) {
  const screen = { width, height, deviceScaleFactor: 1, mobile: false };
  return tab.send("Emulation.setDeviceMetricsOverride", screen);
}

async function open(tab, width, height, sound = "off") {
  await resize(tab, width, height);
  await tab.visit("/?wind=breeze&march=4");
  if (sound === "off") await tab.click("[aria-label='Turn the sound off']");
  for (const key of "234") await tab.press(key);
}

async function assertStaysStill(tab, start) {
  const before = await tab.run(measure);
  assert.ok(before.isInSight && before.scrolled > 0, "The test begins in the wrong place.");
  await start();
  await tab.waitFor(".playhead[x='0.00%']");
  const after = await tab.run(measure);
  assert.deepEqual([after.scrolled, after.top], [before.scrolled, before.top]);
  return after;
}

const scrollTo = (tab, top) => tab.run(top => scrollTo(0, top), top);

// The advice above the picture loses a line, and so does the notebook below it.
async function giveFirstCueAtFoot(tab) {
  await scrollTo(tab, 9999);
  return assertStaysStill(tab, () => tab.press("c"));
}

for (const [width, height] of [
  [390, 664],
  [390, 844],
  [820, 700],
  [1366, 650],
]) {
  for (const sound of ["off", "on"]) {
    testInTab(`the first cue is still at ${width} by ${height}, sound ${sound}`, async tab => {
      await open(tab, width, height, sound);
      const playing = await giveFirstCueAtFoot(tab);
      await tab.press("Escape");
      await tab.waitFor(".roll:not(:has(.playhead))");
      assert.deepEqual(await tab.run(measure), playing);
    });
  }
}

// The tracing paper empties, and so does the list of notes, which on a tablet is above the score.
for (const [width, height] of [
  [390, 1100],
  [820, 900],
]) {
  testInTab(`a swap by the mouse is still at ${width} by ${height}`, async tab => {
    await open(tab, width, height);
    for (const control of ["button.cue", ".part.horn", ".readers .cornet"]) await tab.click(control);
    await tab.press("Escape");
    await tab.run(() => (document.querySelector("details").open = true));
    const boxOf = selector => document.querySelector(selector).getBoundingClientRect().toJSON();
    await tab.run(top => scrollBy(0, top - 20), (await tab.run(boxOf, ".roll")).top);
    const { x, y } = await tab.run(boxOf, ".offer");
    await assertStaysStill(tab, async () => {
      for (const type of ["mousePressed", "mouseReleased"]) {
        const press = { type, x: x + 9, y: y + 9, button: "left", clickCount: 1 };
        await tab.send("Input.dispatchMouseEvent", press);
      }
    });
  });
}

testInTab("the room at the foot goes as the player scrolls up, and the rest at the top", async tab => {
  await open(tab, 390, 664);
  const held = await giveFirstCueAtFoot(tab);
  assert.ok(held.blankAbove > 0 && held.blankBelow > 5);

  await scrollTo(tab, held.scrolled - 5);
  const higher = { scrolled: held.scrolled - 5, top: held.top + 5, blankBelow: held.blankBelow - 5 };
  assert.deepEqual(await tab.run(measure), { ...held, ...higher });

  await scrollTo(tab, 0);
  const { blankAbove, blankBelow } = await tab.run(measure);
  assert.deepEqual([blankAbove, blankBelow], [0, 0]);
});

// This runs in the page, as Forward does.
function openAnotherMarch() {
  history.pushState(null, "", "/?wind=breeze&march=5");
  dispatchEvent(new PopStateEvent("popstate"));
}

for (const [change, make] of [
  ["turning the phone", tab => resize(tab, 664, 390)],
  ["another march", tab => tab.run(openAnotherMarch)],
]) {
  testInTab(`${change} leaves no blank room`, async tab => {
    await open(tab, 390, 664);
    await giveFirstCueAtFoot(tab);
    await make(tab);
    await tab.waitFor("main:not(:has(.prop))");
    const { blankAbove, blankBelow } = await tab.run(measure);
    assert.deepEqual([blankAbove, blankBelow], [0, 0]);
  });
}
