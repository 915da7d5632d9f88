#!/usr/bin/env node
// Leaves the built page while it plays, and checks that nothing sounds or is lit after Back. The
// tape stands still meanwhile, as the browser's sound does.
import assert from "node:assert/strict";
import { testInTab } from "./chromium.mjs";
import {
  between,
  connectTape,
  delays,
  finishTape,
  peak,
  pictureStarts,
  pictureStops,
  pitchesIn,
  waitASecond,
} from "./tape.mjs";

const textsOf = (tab, selector) =>
  tab.run(wanted => [...document.querySelectorAll(wanted)].map(one => one.textContent), selector);

async function assertNothingLit(tab) {
  assert.deepEqual(await textsOf(tab, ".playhead, .sounding, .no-sound"), []);
}

async function openQuartet(tab) {
  await tab.prepare(connectTape);
  await tab.visit("/?wind=breeze&march=4");
}

testInTab("after Back, the march has stopped, and plays again from its first bar", async tab => {
  await openQuartet(tab);
  await tab.run(() => window.releaseTimers());
  for (const other of ["cornet", "horn", "tuba"]) {
    for (const stand of ["flute", other]) await tab.click(`.${stand} .stand`);
  }
  await tab.waitFor("[role=tab]:nth-of-type(2)[aria-selected=true]");
  await tab.run(() => window.rollTapeTo(3));
  await tab.leaveFor(5000);
  await assertNothingLit(tab);
  assert.deepEqual(await textsOf(tab, "button.march"), ["Play the march 4 of 4"]);

  await tab.run(() => window.rollTapeTo(4));
  await tab.click("button.march");
  await tab.waitFor(".desk:has([role=tab]:first-of-type[aria-selected=true]) .playhead");
  const tape = await finishTape(tab);
  assert.equal(peak(between(tape, 3.01, 4)), 0);
  assert.deepEqual(pitchesIn(between(tape, 4, 4.25)), pitchesIn(between(tape, 0, 0.25)));
  assert.ok(peak(between(tape, 4, 4.25)) > 0.1);
});

testInTab("after Back, a cue has stopped, and can be heard whole for nothing", async tab => {
  await tab.prepare(() => (window.tapeSettings = { seconds: 8 }));
  await openQuartet(tab);
  await tab.cue(["flute", "cornet", "horn"], 1);
  await pictureStarts(tab);
  await tab.run(() => window.rollTapeTo(0.4));
  await tab.leaveFor(1000);
  await assertNothingLit(tab);

  await tab.run(() => window.rollTapeTo(4));
  await tab.click("button:has(.key-heard)");
  await tab.waitFor(".playhead[x='0.00%']");
  const tape = await finishTape(tab);
  assert.equal(peak(between(tape, 0.41, 4)), 0);
  assert.deepEqual(pitchesIn(between(tape, 4, 4.4)), pitchesIn(between(tape, 0, 0.4)));
  assert.ok(peak(between(tape, 6.2, 6.6)) > 0.1, "Its last beat is missing.");
  const notebook = ["1 point", "Bar 1: Flute, Cornet and Horn"];
  assert.deepEqual(await textsOf(tab, ".tally b, .entry"), notebook);
});

// Every kind of playing, once there's a cue and a mark. The last click starts it.
const playings = {
  "the cue": ["button:has(.key-heard)"],
  "the score": ["button:has(.key-scored)"],
  "the tracing": [".part.horn", ".hear-tracing"],
  "the guess": [".hear-guess"],
  "what's left": [".hear-left"],
  "a page that's pegged": [".flute .stand", ".cornet .stand"],
  "the march": [".flute .stand", ".cornet .stand", "button.march"],
};

for (const [playing, clicks] of Object.entries(playings)) {
  testInTab(`after Back, not even an echo is left of ${playing}`, async tab => {
    await openQuartet(tab);
    await tab.click("[aria-label='Turn the sound off']");
    await tab.mark("flute", 1);
    await tab.cue(["flute", "cornet", "horn"], 8);
    for (const control of clicks.slice(0, -1)) await tab.click(control);
    await tab.click("[aria-label='Turn the sound on']");
    await pictureStops(tab);
    await tab.click(clicks.at(-1));
    await pictureStarts(tab);
    await tab.run(() => window.rollTapeTo(0.5));
    await tab.leaveFor(0);
    await assertNothingLit(tab);
    const tape = await finishTape(tab);
    assert.ok(peak(between(tape, 0, 0.5)) > 0.05, "It never played.");
    assert.equal(peak(between(tape, 0.51, 5)), 0);
  });
}

testInTab("music that was stopped just before leaving doesn't ring on, each time", async tab => {
  await openQuartet(tab);
  for (const from of [0, 2]) {
    await tab.click("button:has(.key-scored)");
    await pictureStarts(tab);
    await tab.run(end => window.rollTapeTo(end), from + 0.5);
    await tab.press("Escape");
    await pictureStops(tab);
    await tab.leaveFor(0);
    await tab.run(end => window.rollTapeTo(end), from + 2);
  }

  const tape = await finishTape(tab);
  for (const from of [0, 2]) {
    assert.ok(peak(between(tape, from, from + 0.5)) > 0.05, "It never played.");
    assert.equal(peak(between(tape, from + 0.51, from + 2)), 0);
  }
});

for (const [delay, hold] of delays) {
  testInTab(`a sound that's left while it's ${delay} never starts, but the next does`, async tab => {
    await tab.prepare(hold);
    await openQuartet(tab);
    await tab.cue(["flute", "cornet", "horn"], 8);
    await tab.leaveFor(0);
    await tab.run(() => window.releaseSound());
    await waitASecond(tab);
    await assertNothingLit(tab);

    await tab.run(() => window.rollTapeTo(1));
    await tab.click("button:has(.key-heard)");
    await pictureStarts(tab);
    const tape = await finishTape(tab);
    assert.equal(peak(between(tape, 0, 1)), 0);
    assert.deepEqual(pitchesIn(between(tape, 1, 1.5)), [67, 70]);
  });
}
