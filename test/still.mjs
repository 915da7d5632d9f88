#!/usr/bin/env node
// Checks that a playing leaves the built page still if its picture is in sight, though the page's
// contents get shorter. Unlike sight.mjs, this leaves the browser's scroll anchoring on.
import assert from "node:assert/strict";
import { testInTab } from "./chromium.mjs";
import {
  addressOf, button, firstStepShows, openReadyToCue, part, reader, stopMusic,
} from "./page.mjs";

// This runs in the page.
function measureNow() {
  const box = selector => document.querySelector(selector).getBoundingClientRect();
  const { top, bottom } = box(".roll");
  return {
    scrolled: scrollY,
    top,
    isInSight: top >= 0 && bottom <= innerHeight,
    blankAbove: Math.round(box("#stage").bottom - box(".podium, .finale").bottom),
    blankBelow: Math.round(document.documentElement.scrollHeight - scrollY - box("main").bottom),
  };
}

// The browser needs time to scroll, and to tell the page so.
async function measure(tab) {
  await tab.waitForFrames(3);
  return tab.run(measureNow);
}

async function assertStaysStill(tab, start) {
  const before = await measure(tab);
  assert.ok(before.isInSight && before.scrolled > 0, "The test begins in the wrong place.");
  await start();
  await firstStepShows(tab);
  const after = await measure(tab);
  assert.deepEqual([after.scrolled, after.top], [before.scrolled, before.top]);
  return after;
}

// The advice above the picture loses a line, and so does the notebook below it.
async function giveFirstCueAtFoot(tab) {
  await tab.scrollTo(9999);
  return assertStaysStill(tab, () => tab.press("c"));
}

for (const [width, height] of [
  [390, 664],
  [390, 844],
  [820, 700],
  [1366, 650],
]) {
  for (const sound of ["off", "on"]) {
    testInTab(`the first cue is still at ${width} by ${height}, sound ${sound}`, async tab => {
      await openReadyToCue(tab, { screen: [width, height], sound });
      const playing = await giveFirstCueAtFoot(tab);
      await stopMusic(tab);
      assert.deepEqual(await measure(tab), playing);
    });
  }
}

// The tracing paper empties, and so does the list of notes, which on a tablet is above the score.
for (const [width, height] of [
  [390, 1100],
  [820, 900],
]) {
  testInTab(`a swap by the mouse is still at ${width} by ${height}`, async tab => {
    await openReadyToCue(tab, { screen: [width, height], sound: "off" });
    await tab.click(button.cue, part("horn"), reader("cornet"));
    await tab.press("Escape");
    await tab.run(() => (document.querySelector("details").open = true));
    await tab.scrollTo((await tab.scrolled()) + (await tab.boxOf(".roll")).top - 20);
    const point = await tab.pointIn(button.offer);
    await assertStaysStill(tab, () => tab.slideMouse([point]));
  });
}

testInTab("the room at the foot goes as the player scrolls up, and the rest at the top", async tab => {
  await openReadyToCue(tab, { screen: [390, 664], sound: "off" });
  const held = await giveFirstCueAtFoot(tab);
  assert.ok(held.blankAbove > 0 && held.blankBelow > 5);

  await tab.scrollTo(held.scrolled - 5);
  const higher = { scrolled: held.scrolled - 5, top: held.top + 5, blankBelow: held.blankBelow - 5 };
  assert.deepEqual(await measure(tab), { ...held, ...higher });

  await tab.scrollTo(0);
  const { blankAbove, blankBelow } = await measure(tab);
  assert.deepEqual([blankAbove, blankBelow], [0, 0]);
});

// This runs in the page, as Forward does.
function goForwardTo(address) {
  history.pushState(null, "", address);
  dispatchEvent(new PopStateEvent("popstate"));
}

for (const [change, make] of [
  ["turning the phone", tab => tab.resize(664, 390)],
  ["another march", tab => tab.run(goForwardTo, addressOf("breeze", 5))],
]) {
  testInTab(`${change} leaves no blank room`, async tab => {
    await openReadyToCue(tab, { screen: [390, 664], sound: "off" });
    await giveFirstCueAtFoot(tab);
    await make(tab);
    await tab.waitFor("main:not(:has(.prop))");
    const { blankAbove, blankBelow } = await measure(tab);
    assert.deepEqual([blankAbove, blankBelow], [0, 0]);
  });
}
