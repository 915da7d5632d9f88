#!/usr/bin/env node
// Leaves the built page while it plays, and checks that nothing sounds or is lit after Back. The
// tape stands still meanwhile, as the browser's sound does.
import assert from "node:assert/strict";
import { testInTab } from "./chromium.mjs";
import {
  bar, button, cue, finishQuartet, firstStepShows, leaveFor, mark, open, part, pictureStarts,
  quartet, stopMusic, swap, turnSoundOn,
} from "./page.mjs";
import { between, delays, finishTape, peak, pitchesIn, releaseSound, rollTapeTo } from "./tape.mjs";

async function assertNothingLit(tab) {
  assert.deepEqual(await tab.textsOf(".playhead, .sounding, .no-sound"), []);
}

testInTab("after Back, the march has stopped, and plays again from its first bar", async tab => {
  await open(tab, quartet, { tape: {} });
  await tab.releaseTimers();
  await tab.click(finishQuartet);
  await tab.waitFor(`${bar(2)}[aria-selected=true]`);
  await rollTapeTo(tab, 3);
  await leaveFor(tab, 5000);
  await assertNothingLit(tab);
  assert.deepEqual(await tab.textsOf(button.march), ["Play the march 4 of 4"]);

  await rollTapeTo(tab, 4);
  await tab.click(button.march);
  await tab.waitFor(`.desk:has(${bar(1)}[aria-selected=true]) .playhead`);
  const tape = await finishTape(tab);
  assert.equal(peak(between(tape, 3.01, 4)), 0);
  assert.deepEqual(pitchesIn(between(tape, 4, 4.25)), pitchesIn(between(tape, 0, 0.25)));
  assert.ok(peak(between(tape, 4, 4.25)) > 0.1);
});

testInTab("after Back, a cue has stopped, and can be heard whole for nothing", async tab => {
  await open(tab, quartet, { tape: { seconds: 8 } });
  await tab.click(cue(["flute", "cornet", "horn"], 1));
  await pictureStarts(tab);
  await rollTapeTo(tab, 0.4);
  await leaveFor(tab, 1000);
  await assertNothingLit(tab);

  await rollTapeTo(tab, 4);
  await tab.click(button.hearCue);
  await firstStepShows(tab);
  const tape = await finishTape(tab);
  assert.equal(peak(between(tape, 0.41, 4)), 0);
  assert.deepEqual(pitchesIn(between(tape, 4, 4.4)), pitchesIn(between(tape, 0, 0.4)));
  assert.ok(peak(between(tape, 6.2, 6.6)) > 0.1, "Its last beat is missing.");
  const notebook = ["1 point", "Bar 1: Flute, Cornet and Horn"];
  assert.deepEqual(await tab.textsOf(".tally b, .entry"), notebook);
});

// Every kind of playing, once there's a cue and a mark. The last click starts it.
const playings = {
  "the cue": [button.hearCue],
  "the score": [button.hearScore],
  "the tracing": [part("horn"), button.hearTracing],
  "the guess": [button.hearGuess],
  "what's left": [button.hearLeft],
  "a page that's pegged": swap("flute", "cornet"),
  "the march": [...swap("flute", "cornet"), button.march],
};

for (const [playing, clicks] of Object.entries(playings)) {
  testInTab(`after Back, not even an echo is left of ${playing}`, async tab => {
    await open(tab, quartet, { tape: {}, sound: "off" });
    await mark(tab, "flute", 1);
    await tab.click(cue(["flute", "cornet", "horn"], 8), clicks.slice(0, -1));
    await turnSoundOn(tab);
    await tab.click(clicks.at(-1));
    await pictureStarts(tab);
    await rollTapeTo(tab, 0.5);
    await leaveFor(tab, 0);
    await assertNothingLit(tab);
    const tape = await finishTape(tab);
    assert.ok(peak(between(tape, 0, 0.5)) > 0.05, "It never played.");
    assert.equal(peak(between(tape, 0.51, 5)), 0);
  });
}

testInTab("music that was stopped just before leaving doesn't ring on, each time", async tab => {
  await open(tab, quartet, { tape: {} });
  for (const from of [0, 2]) {
    await tab.click(button.hearScore);
    await pictureStarts(tab);
    await rollTapeTo(tab, from + 0.5);
    await stopMusic(tab);
    await leaveFor(tab, 0);
    await rollTapeTo(tab, from + 2);
  }

  const tape = await finishTape(tab);
  for (const from of [0, 2]) {
    assert.ok(peak(between(tape, from, from + 0.5)) > 0.05, "It never played.");
    assert.equal(peak(between(tape, from + 0.51, from + 2)), 0);
  }
});

for (const [delay, hold] of delays) {
  testInTab(`a sound that's left while it's ${delay} never starts, but the next does`, async tab => {
    await open(tab, quartet, { tape: {}, prepare: hold });
    await tab.click(cue(["flute", "cornet", "horn"], 8));
    await leaveFor(tab, 0);
    await releaseSound(tab);
    await tab.waitASecond();
    await assertNothingLit(tab);

    await rollTapeTo(tab, 1);
    await tab.click(button.hearCue);
    await pictureStarts(tab);
    const tape = await finishTape(tab);
    assert.equal(peak(between(tape, 0, 1)), 0);
    assert.deepEqual(pitchesIn(between(tape, 1, 1.5)), [67, 70]);
  });
}
