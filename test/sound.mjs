#!/usr/bin/env node
// Measures what comes out of the built page, at the far end of Chromium's Web Audio.
import assert from "node:assert/strict";
import { testInTab } from "./chromium.mjs";
import {
  between,
  connectTape,
  delays,
  finishTape,
  peak,
  pictureStarts,
  pictureStops,
  pitchesIn,
  strength,
  waitASecond,
} from "./tape.mjs";

const stepSeconds = 0.18;

// In the last bar of this march, the flute and the horn sound G4 and the cornet B♭4. The score has
// C5 for the flute and F4 for the others.
async function cueLastBar(tab) {
  await tab.prepare(connectTape);
  await tab.visit("/?wind=breeze&march=4");
  await tab.cue(["flute", "cornet", "horn"], 8);
}

async function hearHalfASecond(tab) {
  await cueLastBar(tab);
  await pictureStarts(tab);
  await tab.run(() => window.rollTapeTo(0.5));
}

// The roof's echo has died away within a second.
function assertStopsAtHalfASecond(tape) {
  assert.deepEqual(pitchesIn(between(tape, 0, 0.5)), [67, 70]);
  assert.ok(peak(between(tape, 1.5, 5)) < 0.0001, "The music played on.");
}

async function assertSilentOnceReleased(tab) {
  await tab.run(() => window.releaseSound());
  await waitASecond(tab);
  assert.equal(peak(await finishTape(tab)), 0);
}

testInTab("a cue comes out in tune, in time and undistorted", async tab => {
  await cueLastBar(tab);
  await pictureStarts(tab);
  const tape = await finishTape(tab);
  const held = between(tape, 0, 8 * stepSeconds);
  assert.deepEqual(pitchesIn(held), [67, 70]);
  for (const pitch of [67, 70]) {
    const mistuned = Math.max(strength(held, pitch - 0.05), strength(held, pitch + 0.05));
    assert.ok(mistuned < strength(held, pitch) / 2, `${pitch} is out of tune.`);
  }

  const rhythm = Array.from({ length: 16 }, (_, step) => {
    const middle = between(tape, (step + 0.4) * stepSeconds, (step + 0.6) * stepSeconds);
    return middle.map(side => (peak([side]) > 0.25 ? "x" : "."));
  });
  for (const side of [0, 1]) {
    assert.equal(rhythm.map(step => step[side]).join(""), "xxxxxxxx....xx..");
  }

  assert.ok(peak(tape) < 1, "It distorts.");
});

for (const [action, button] of [
  ["turning to another bar", "[role=tab]:first-of-type"],
  ["turning the sound off", "[aria-label='Turn the sound off']"],
]) {
  testInTab(`${action} silences the music`, async tab => {
    await hearHalfASecond(tab);
    await tab.click(button);
    await pictureStops(tab);
    assertStopsAtHalfASecond(await finishTape(tab));
  });
}

testInTab("a new playing takes the place of the one before", async tab => {
  await hearHalfASecond(tab);
  await tab.click("button:has(.key-scored)");
  await tab.waitFor(".scored .sounding");
  const tape = await finishTape(tab);
  assert.deepEqual(pitchesIn(between(tape, 0, 0.5)), [67, 70]);
  assert.deepEqual(pitchesIn(between(tape, 0.9, 1.4)), [65, 72]);
});

testInTab("a guess is heard alone, and a mark that changes it silences it", async tab => {
  await tab.prepare(connectTape);
  await tab.visit("/?wind=breeze&march=4");
  await tab.click("[aria-label='Turn the sound off']");
  await tab.mark("flute", 1);
  await tab.mark("cornet", 2);
  await tab.cue(["flute", "cornet", "tuba"], 8);
  await tab.click("[aria-label='Turn the sound on']");
  await pictureStops(tab);
  await tab.click(".hear-guess");
  await pictureStarts(tab);
  await tab.run(() => window.rollTapeTo(0.5));
  await tab.mark("tuba", 1);
  await pictureStops(tab);
  assertStopsAtHalfASecond(await finishTape(tab));
});

for (const [delay, hold] of delays) {
  testInTab(`the picture waits while the sound is ${delay}`, async tab => {
    await tab.prepare(hold);
    await cueLastBar(tab);
    await waitASecond(tab);
    assert.equal(await tab.run(() => document.querySelectorAll(".playhead").length), 0);
    await tab.run(() => window.releaseSound());
    await tab.waitFor(".playhead[x='0.00%']");
    assert.deepEqual(pitchesIn(between(await finishTape(tab), 0, 0.5)), [67, 70]);
  });

  testInTab(`a sound that's stopped while it's ${delay} never starts`, async tab => {
    await tab.prepare(hold);
    await cueLastBar(tab);
    await tab.waitFor(".heard");
    await tab.click("[role=tab]:first-of-type");
    await tab.waitFor(".roll:not(:has(.heard))");
    await assertSilentOnceReleased(tab);
  });

  for (const dialog of ["How to play", "New march"]) {
    testInTab(`a sound that's ${delay} doesn't start behind ${dialog}`, async tab => {
      await tab.prepare(hold);
      await cueLastBar(tab);
      await tab.click(`button[aria-label='${dialog}']`);
      await tab.waitFor("dialog[open]");
      await assertSilentOnceReleased(tab);
      assert.equal(await tab.run(() => document.querySelectorAll(".playhead").length), 0);
    });
  }

  testInTab(`a sound that's ${delay} doesn't start behind the pencil's menu`, async tab => {
    await tab.prepare(hold);
    await cueLastBar(tab);
    await tab.click(".seat.flute .slip");
    await tab.waitFor("[role=menu]");
    await assertSilentOnceReleased(tab);
    assert.equal(await tab.run(() => document.querySelectorAll(".playhead").length), 0);
  });

  testInTab(`the picture goes on without a sound that spends too long ${delay}`, async tab => {
    await tab.prepare(hold);
    await cueLastBar(tab);
    await pictureStarts(tab);
    await assertSilentOnceReleased(tab);
  });
}

// The tape stands still while the picture plays on, as a phone's sound does during a call.
testInTab("music that's held up doesn't come back after the picture has ended", async tab => {
  await hearHalfASecond(tab);
  await tab.run(() => window.releaseTimers());
  await pictureStops(tab);
  assertStopsAtHalfASecond(await finishTape(tab));
});
