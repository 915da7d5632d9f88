#!/usr/bin/env node
// Measures what comes out of the built page, at the far end of Chromium's Web Audio.
import assert from "node:assert/strict";
import { testInTab } from "./chromium.mjs";

const sampleRate = 48_000;
const stepSeconds = 0.18;

// This runs in the page, and gives it a tape in place of a loudspeaker. The tape only moves when
// it's told to, and like a phone's sound, not until the page has resumed it.
function connectTape() {
  const context = new OfflineAudioContext(1, 5 * 48_000, 48_000);
  const resume = context.resume.bind(context);
  let isAwake = false;
  let recording;
  context.resume = async () => {
    await window.waking;
    isAwake = true;
  };
  window.AudioContext = function () {
    return context;
  };

  function roll() {
    if (!isAwake) throw new Error("The page never resumed its sound.");
    if (recording) resume();
    else recording = context.startRendering();
  }

  window.rollTapeTo = async seconds => {
    const paused = context.suspend(seconds);
    roll();
    await paused;
  };

  window.finishTape = async () => {
    roll();
    return [...(await recording).getChannelData(0)];
  };
}

// This runs in the page, and keeps the synthesizer's worker from starting until `releaseSound`.
function holdWorkers() {
  const post = Worker.prototype.postMessage;
  const released = new Promise(resolve => (window.releaseSound = resolve));
  Worker.prototype.postMessage = function (...message) {
    released.then(() => post.apply(this, message));
  };
}

// This runs in the page, and keeps the tape asleep until `releaseSound`, like a wireless speaker.
function holdWaking() {
  window.waking = new Promise(resolve => (window.releaseSound = resolve));
}

// In the last bar of this march, the flute and the horn sound G4 and the cornet B♭4. The score has
// C5 for the flute and F4 for the others.
async function cueLastBar(tab) {
  await tab.prepare(connectTape);
  await tab.visit("/?wind=breeze&march=4");
  await tab.cue(["flute", "cornet", "horn"], 8);
}

const pictureStarts = tab => tab.waitFor(".playhead");
const pictureStops = tab => tab.waitFor(".roll:not(:has(.playhead))");
const finishTape = tab => tab.run(() => window.finishTape());
const waitASecond = tab => tab.run(() => new Promise(resolve => setTimeout(resolve, 1000)));

async function hearHalfASecond(tab) {
  await cueLastBar(tab);
  await pictureStarts(tab);
  await tab.run(() => window.rollTapeTo(0.5));
}

const between = (tape, from, to) => tape.slice(from * sampleRate, to * sampleRate);
const peak = samples => samples.reduce((most, sample) => Math.max(most, Math.abs(sample)), 0);

// How much there is of a pitch, which may lie between two semitones.
function strength(samples, pitch) {
  const turn = (2 * Math.PI * 440 * 2 ** ((pitch - 69) / 12)) / sampleRate;
  const sum = wave => samples.reduce((total, sample, i) => total + sample * wave(turn * i), 0);
  return Math.hypot(sum(Math.cos), sum(Math.sin)) / samples.length;
}

// The pitches that sound from C3 to E5. The notes that these tests play have no overtones so low.
function pitchesIn(samples) {
  const pitches = Array.from({ length: 29 }, (_, i) => 48 + i);
  return pitches.filter(pitch => strength(samples, pitch) > 0.01);
}

// The roof's echo has died away within a second.
function assertStopsAtHalfASecond(tape) {
  assert.deepEqual(pitchesIn(between(tape, 0, 0.5)), [67, 70]);
  assert.ok(peak(between(tape, 1.5, 5)) < 0.0001, "The music played on.");
}

async function assertSilentOnceReleased(tab) {
  await tab.run(() => window.releaseSound());
  await waitASecond(tab);
  assert.equal(peak(await finishTape(tab)), 0);
}

testInTab("a cue comes out in tune, in time and undistorted", async tab => {
  await cueLastBar(tab);
  await pictureStarts(tab);
  const tape = await finishTape(tab);
  const held = between(tape, 0, 8 * stepSeconds);
  assert.deepEqual(pitchesIn(held), [67, 70]);
  for (const pitch of [67, 70]) {
    const mistuned = Math.max(strength(held, pitch - 0.05), strength(held, pitch + 0.05));
    assert.ok(mistuned < strength(held, pitch) / 2, `${pitch} is out of tune.`);
  }

  const rhythm = Array.from({ length: 16 }, (_, step) => {
    const middle = between(tape, (step + 0.4) * stepSeconds, (step + 0.6) * stepSeconds);
    return peak(middle) > 0.25 ? "x" : ".";
  });
  assert.equal(rhythm.join(""), "xxxxxxxx....xx..");
  assert.ok(peak(tape) < 1, "It distorts.");
});

for (const [action, button] of [
  ["turning to another bar", "[role=tab]:first-of-type"],
  ["turning the sound off", "[aria-label='Turn the sound off']"],
]) {
  testInTab(`${action} silences the music`, async tab => {
    await hearHalfASecond(tab);
    await tab.click(button);
    await pictureStops(tab);
    assertStopsAtHalfASecond(await finishTape(tab));
  });
}

testInTab("a new playing takes the place of the one before", async tab => {
  await hearHalfASecond(tab);
  await tab.click("button:has(.key-scored)");
  await tab.waitFor(".scored .sounding");
  const tape = await finishTape(tab);
  assert.deepEqual(pitchesIn(between(tape, 0, 0.5)), [67, 70]);
  assert.deepEqual(pitchesIn(between(tape, 0.9, 1.4)), [65, 72]);
});

const delays = [
  ["being made", holdWorkers],
  ["waking", holdWaking],
];

for (const [delay, hold] of delays) {
  testInTab(`the picture waits while the sound is ${delay}`, async tab => {
    await tab.prepare(hold);
    await cueLastBar(tab);
    await waitASecond(tab);
    assert.equal(await tab.run(() => document.querySelectorAll(".playhead").length), 0);
    await tab.run(() => window.releaseSound());
    await tab.waitFor(".playhead[x='0.00%']");
    assert.deepEqual(pitchesIn(between(await finishTape(tab), 0, 0.5)), [67, 70]);
  });

  testInTab(`a sound that's stopped while it's ${delay} never starts`, async tab => {
    await tab.prepare(hold);
    await cueLastBar(tab);
    await tab.waitFor(".heard");
    await tab.click("[role=tab]:first-of-type");
    await tab.waitFor(".roll:not(:has(.heard))");
    await assertSilentOnceReleased(tab);
  });

  for (const dialog of ["How to play", "New march"]) {
    testInTab(`a sound that's ${delay} doesn't start behind ${dialog}`, async tab => {
      await tab.prepare(hold);
      await cueLastBar(tab);
      await tab.click(`button[aria-label='${dialog}']`);
      await tab.waitFor("dialog[open]");
      await assertSilentOnceReleased(tab);
      assert.equal(await tab.run(() => document.querySelectorAll(".playhead").length), 0);
    });
  }

  testInTab(`the picture goes on without a sound that spends too long ${delay}`, async tab => {
    await tab.prepare(hold);
    await cueLastBar(tab);
    await pictureStarts(tab);
    await assertSilentOnceReleased(tab);
  });
}

// This runs in the page. It presses a button, and says whether notes are lit so long afterward.
async function isLitAfter(ms, button) {
  document.querySelector(button).click();
  await new Promise(requestAnimationFrame);
  await new Promise(resolve => setTimeout(resolve, ms));
  return document.querySelector(".sounding") !== null;
}

const hearScore = "button:has(.key-scored)";
const hasNotice = tab => tab.run(() => document.body.innerText.includes("sound isn't working"));

async function openWithTape(tab) {
  await tab.prepare(connectTape);
  await tab.visit("/?wind=breeze&march=4");
  await tab.click("[role=tab]:nth-of-type(8)");
}

for (const [delay, hold] of delays) {
  testInTab(`sound that's stuck ${delay} is waited for once, and heard afterward`, async tab => {
    await tab.prepare(hold);
    await openWithTape(tab);
    assert.ok(!(await hasNotice(tab)));
    assert.ok(await tab.run(isLitAfter, 5000, hearScore), "It waited for over five seconds.");
    for (const name of ["flute", "cornet", "horn"]) await tab.click(`.seat.${name} .musician`);
    await tab.click(".seat.flute .stand");
    for (const button of [hearScore, "button.cue", ".cornet .stand", "button.march", hearScore]) {
      assert.ok(await tab.run(isLitAfter, 0, button), `${button} waited again.`);
      assert.ok(await hasNotice(tab));
    }

    await tab.run(() => window.releaseSound());
    await tab.waitFor("main:not(:has(.no-sound))");
    await waitASecond(tab);
    await tab.run(() => window.rollTapeTo(1));
    await tab.click(hearScore);
    await pictureStarts(tab);
    assert.ok(!(await hasNotice(tab)));
    const tape = await finishTape(tab);
    assert.equal(peak(between(tape, 0, 1)), 0);
    assert.deepEqual(pitchesIn(between(tape, 1, 1.5)), [65, 72]);
  });

  testInTab(`pressing again doesn't prolong the wait for sound stuck ${delay}`, async tab => {
    await tab.prepare(hold);
    await openWithTape(tab);
    await tab.run(isLitAfter, 2500, hearScore);
    assert.ok(await tab.run(isLitAfter, 2500, hearScore), "The wait began again.");
  });
}

// The tape stands still while the picture plays on, as a phone's sound does during a call.
testInTab("music that's held up doesn't come back after the picture has ended", async tab => {
  await hearHalfASecond(tab);
  await tab.run(() => window.releaseTimers());
  await pictureStops(tab);
  assertStopsAtHalfASecond(await finishTape(tab));
});

// This runs in the page, and makes one of the browser's constructors or methods throw.
function refuse(path) {
  const [type, method] = path.split(".");
  const refusal = function () {
    throw new DOMException("Refused.", "NotSupportedError");
  };
  if (method) window[type].prototype[method] = refusal;
  else window[type] = refusal;
}

for (const call of [
  "AudioContext",
  "AudioContext.resume",
  "AudioBuffer",
  "AudioBuffer.copyToChannel",
  "AudioBufferSourceNode",
  "AudioBufferSourceNode.start",
  "AudioNode.connect",
  "ConvolverNode",
  "GainNode",
  "Worker",
]) {
  testInTab(`the picture plays though the browser refuses ${call}`, async tab => {
    await tab.visit("/?wind=breeze&march=4");
    await tab.run(refuse, call);
    await tab.cue(["flute", "cornet", "horn"], 8);
    await tab.waitFor(".playhead, [role=alert] button");
    assert.equal(await tab.run(() => document.querySelectorAll(".heard.sounding").length), 3);
    assert.ok(await hasNotice(tab));
  });
}

// This runs in the page, and has the tape take so long to refuse each time that it's woken.
function refuseWakingAfter(ms) {
  const get = () => new Promise((_, reject) => setTimeout(() => reject(new DOMException()), ms));
  Object.defineProperty(window, "waking", { get, configurable: true });
}

testInTab("a refusal that's slow to come is waited for once", async tab => {
  await openWithTape(tab);
  await tab.run(refuseWakingAfter, 3000);
  await tab.click(hearScore);
  await pictureStarts(tab);
  assert.ok(await tab.run(isLitAfter, 0, hearScore), "It waited again.");
});
