#!/usr/bin/env node
// Checks that the built page has the whole picture in plain sight at each playing's first note.
import assert from "node:assert/strict";
import { testInTab } from "./chromium.mjs";
import {
  bar, button, every, finishQuartet, openReadyToCue, part, reader, stopMusic, swap,
} from "./page.mjs";

// This runs in the page. It waits for the frame that has the first note, and says where the
// picture is then, and what else is drawn in the same place.
async function lookAtFirstNote() {
  do await new Promise(requestAnimationFrame);
  while (!document.querySelector(".playhead[x='0.00%']"));

  const picture = document.querySelector(".roll");
  const { top, right, bottom, left } = picture.getBoundingClientRect();
  const covers = [...document.querySelectorAll("*")].filter(other => {
    if (other.contains(picture) || picture.contains(other) || !other.checkVisibility()) return false;
    if (other.closest(".bandstand")) return false; // That cuts off whatever leaves it.
    const box = other.getBoundingClientRect();
    if (box.height === 0) return false;
    return box.left < right && left < box.right && box.top < bottom && top < box.bottom;
  });
  return {
    above: top,
    below: innerHeight - bottom,
    beside: Math.min(left, innerWidth - right),
    covers: covers.map(cover => cover.outerHTML),
  };
}

async function assertStartsInSight(tab, how) {
  const seen = await tab.run(lookAtFirstNote);
  assert.ok(Math.min(seen.above, seen.below, seen.beside) >= 0, `${how}: ${JSON.stringify(seen)}`);
  assert.deepEqual(seen.covers, []);
  return seen;
}

const places = {
  "the top": tab => tab.scrollTo(0),
  "the foot": tab => tab.scrollTo(9999),
  "the picture": async tab => tab.scrollTo((await tab.scrolled()) + (await tab.boxOf(".roll")).top - 2),
};

// Every way to start a playing, in an order that finishes the march. The last click starts it.
const starts = [
  [button.cue],
  [button.hearCue],
  [button.hearScore],
  [every.cueInNotebook],
  [part("horn"), reader("cornet"), button.hearTracing],
  [button.pencilItIn, button.hearGuess],
  [button.hearLeft],
  [button.offer],
  [button.march],
  swap("flute", "cornet"),
  swap("flute", "tuba"),
  [button.march],
];

// The first is the smallest that README.md promises.
for (const [width, height] of [
  [320, 240],
  [390, 664],
  [844, 340],
  [1366, 650],
]) {
  for (const [sound, from] of [
    ["on", "the top"],
    ["on", "the picture"],
    ["off", "the top"],
    ["off", "the foot"],
  ]) {
    const setting = `${width} by ${height}, from ${from}, sound ${sound}`;
    testInTab(`every playing scrolls just into sight at ${setting}`, async tab => {
      await openReadyToCue(tab, { screen: [width, height], sound });

      // Otherwise the browser scrolls too, to hold the view still when a line wraps above it.
      await tab.run(() => (document.body.style.overflowAnchor = "none"));
      for (const clicks of starts) {
        await tab.click(clicks.slice(0, -1));
        await places[from](tab);
        const before = await tab.scrolled();
        await tab.click(clicks.at(-1));
        const { above, below } = await assertStartsInSight(tab, clicks);

        // Either the page hasn't moved, or a pixel less would have cut the picture off.
        const moved = (await tab.scrolled()) - before;
        assert.ok(moved === 0 || (moved > 0 ? below : above) <= 1, `${clicks} scrolled too far.`);
        await stopMusic(tab);
      }
    });
  }
}

for (const sound of ["on", "off"]) {
  testInTab(`a cue that cuts itself off comes back into sight, sound ${sound}`, async tab => {
    await openReadyToCue(tab, { screen: [844, 340], sound });
    for (const key of "cchss") {
      await tab.scrollTo(0);
      await tab.press(key);
      await assertStartsInSight(tab, key);
    }
  });
}

testInTab("the march leaves the focus alone, and lets the player scroll away", async tab => {
  await openReadyToCue(tab, { screen: [844, 340] });
  await tab.click(swap("flute", "cornet"));
  await tab.waitFor(`${button.march}:enabled`);
  await tab.run(wanted => document.querySelector(wanted).focus(), button.march);
  await tab.click(button.march);
  await assertStartsInSight(tab, "The march");
  await tab.scrollTo(0);
  await tab.releaseTimers();
  await tab.waitFor(`${bar("n + 3")}[aria-selected=true]`);
  assert.equal(await tab.scrolled(), 0);
  assert.ok(await tab.run(wanted => document.activeElement.matches(wanted), button.march));
});

testInTab("the last swap hands the focus on to the next march's button", async tab => {
  await openReadyToCue(tab, { screen: [844, 340] });
  await tab.click(finishQuartet);
  await tab.waitFor(".finale");
  await assertStartsInSight(tab, "The march");
  assert.equal(await tab.run(() => document.activeElement.textContent), "Next: a gust");
});

// These two run in the page.
function fillStorage() {
  Storage.prototype.setItem = () => {
    throw new DOMException("Full.", "QuotaExceededError");
  };
}

function keepSoundAsleep() {
  AudioContext.prototype.resume = () => new Promise(() => {});
}

for (const [width, height] of [
  [320, 240],
  [390, 664],
  [844, 340],
]) {
  testInTab(`no message covers the picture at ${width} by ${height}`, async tab => {
    await openReadyToCue(tab, { screen: [width, height], prepare: fillStorage });
    await tab.click(button.copyLink);
    await tab.waitFor(".toast");
    await tab.click(button.cue);
    await assertStartsInSight(tab, "The cue");
    assert.match(await tab.run(() => document.body.innerText), /couldn.t be saved/);
  });
}

testInTab("a cue that has waited in vain for the sound starts in sight", async tab => {
  await openReadyToCue(tab, { screen: [320, 240], prepare: keepSoundAsleep });
  await tab.click(button.cue);
  await assertStartsInSight(tab, "The cue");
  assert.ok((await tab.boxOf(".no-sound")).bottom <= 240, "The notice is out of sight.");
});
