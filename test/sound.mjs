#!/usr/bin/env node
// Measures what comes out of the built page, at the far end of Chromium's Web Audio.
import assert from "node:assert/strict";
import { testInTab } from "./chromium.mjs";
import {
  bar, button, cue, firstStepShows, mark, menu, open, pictureStarts, pictureStops, quartet, slip,
  turnSoundOn,
} from "./page.mjs";
import {
  between, delays, finishTape, peak, pitchesIn, releaseSound, rollTapeTo, strength,
} from "./tape.mjs";

const stepSeconds = 0.18;

// In the last bar of this march, the flute and the horn sound G4 and the cornet B♭4. The score has
// C5 for the flute and F4 for the others.
async function cueLastBar(tab, hold) {
  await open(tab, quartet, { tape: {}, prepare: hold });
  await tab.click(cue(["flute", "cornet", "horn"], 8));
}

async function hearHalfASecond(tab) {
  await cueLastBar(tab);
  await pictureStarts(tab);
  await rollTapeTo(tab, 0.5);
}

// The roof's echo has died away within a second.
function assertStopsAtHalfASecond(tape) {
  assert.deepEqual(pitchesIn(between(tape, 0, 0.5)), [67, 70]);
  assert.ok(peak(between(tape, 1.5, 5)) < 0.0001, "The music played on.");
}

async function assertSilentOnceReleased(tab) {
  await releaseSound(tab);
  await tab.waitASecond();
  assert.equal(peak(await finishTape(tab)), 0);
}

testInTab("a cue comes out in tune, in time and undistorted", async tab => {
  await cueLastBar(tab);
  await pictureStarts(tab);
  const tape = await finishTape(tab);
  const held = between(tape, 0, 8 * stepSeconds);
  assert.deepEqual(pitchesIn(held), [67, 70]);
  for (const pitch of [67, 70]) {
    const mistuned = Math.max(strength(held, pitch - 0.05), strength(held, pitch + 0.05));
    assert.ok(mistuned < strength(held, pitch) / 2, `${pitch} is out of tune.`);
  }

  const rhythm = Array.from({ length: 16 }, (_, step) => {
    const middle = between(tape, (step + 0.4) * stepSeconds, (step + 0.6) * stepSeconds);
    return middle.map(side => (peak([side]) > 0.25 ? "x" : "."));
  });
  for (const side of [0, 1]) {
    assert.equal(rhythm.map(step => step[side]).join(""), "xxxxxxxx....xx..");
  }

  assert.ok(peak(tape) < 1, "It distorts.");
});

for (const [action, control] of [
  ["turning to another bar", bar(1)],
  ["turning the sound off", button.soundOff],
]) {
  testInTab(`${action} silences the music`, async tab => {
    await hearHalfASecond(tab);
    await tab.click(control);
    await pictureStops(tab);
    assertStopsAtHalfASecond(await finishTape(tab));
  });
}

testInTab("a new playing takes the place of the one before", async tab => {
  await hearHalfASecond(tab);
  await tab.click(button.hearScore);
  await tab.waitFor(".scored .sounding");
  const tape = await finishTape(tab);
  assert.deepEqual(pitchesIn(between(tape, 0, 0.5)), [67, 70]);
  assert.deepEqual(pitchesIn(between(tape, 0.9, 1.4)), [65, 72]);
});

testInTab("a guess is heard alone, and a mark that changes it silences it", async tab => {
  await open(tab, quartet, { tape: {}, sound: "off" });
  await mark(tab, "flute", 1);
  await mark(tab, "cornet", 2);
  await tab.click(cue(["flute", "cornet", "tuba"], 8));
  await turnSoundOn(tab);
  await tab.click(button.hearGuess);
  await pictureStarts(tab);
  await rollTapeTo(tab, 0.5);
  await mark(tab, "tuba", 1);
  await pictureStops(tab);
  assertStopsAtHalfASecond(await finishTape(tab));
});

for (const [delay, hold] of delays) {
  testInTab(`the picture waits while the sound is ${delay}`, async tab => {
    await cueLastBar(tab, hold);
    await tab.waitASecond();
    assert.equal(await tab.count(".playhead"), 0);
    await releaseSound(tab);
    await firstStepShows(tab);
    assert.deepEqual(pitchesIn(between(await finishTape(tab), 0, 0.5)), [67, 70]);
  });

  testInTab(`a sound that's stopped while it's ${delay} never starts`, async tab => {
    await cueLastBar(tab, hold);
    await tab.waitFor(".heard");
    await tab.click(bar(1));
    await tab.waitFor(".roll:not(:has(.heard))");
    await assertSilentOnceReleased(tab);
  });

  for (const [dialog, control] of [
    ["How to play", button.help],
    ["New march", button.newMarch],
  ]) {
    testInTab(`a sound that's ${delay} doesn't start behind ${dialog}`, async tab => {
      await cueLastBar(tab, hold);
      await tab.click(control);
      await tab.waitFor("dialog[open]");
      await assertSilentOnceReleased(tab);
      assert.equal(await tab.count(".playhead"), 0);
    });
  }

  testInTab(`a sound that's ${delay} doesn't start behind the pencil's menu`, async tab => {
    await cueLastBar(tab, hold);
    await tab.click(slip("flute"));
    await tab.waitFor(menu);
    await assertSilentOnceReleased(tab);
    assert.equal(await tab.count(".playhead"), 0);
  });

  testInTab(`the picture goes on without a sound that spends too long ${delay}`, async tab => {
    await cueLastBar(tab, hold);
    await pictureStarts(tab);
    await assertSilentOnceReleased(tab);
  });
}

// The tape stands still while the picture plays on, as a phone's sound does during a call.
testInTab("music that's held up doesn't come back after the picture has ended", async tab => {
  await hearHalfASecond(tab);
  await tab.releaseTimers();
  await pictureStops(tab);
  assertStopsAtHalfASecond(await finishTape(tab));
});
