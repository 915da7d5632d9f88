#!/usr/bin/env node
// Checks that the built page plays on, and says why it's silent, if its sound is stuck or refused.
import assert from "node:assert/strict";
import { testInTab } from "./chromium.mjs";
import { bar, button, choose, cue, open, pictureStarts, quartet, stand } from "./page.mjs";
import { between, delays, finishTape, peak, pitchesIn, releaseSound, rollTapeTo } from "./tape.mjs";

// This runs in the page. It presses a button, and says whether notes are lit so long afterward.
async function isLitAfter(ms, control) {
  document.querySelector(control).click();
  await new Promise(requestAnimationFrame);
  await new Promise(resolve => setTimeout(resolve, ms));
  return document.querySelector(".sounding") !== null;
}

const { hearScore } = button;
const hasNotice = tab => tab.run(() => document.body.innerText.includes("sound isn't working"));

for (const [delay, hold] of delays) {
  testInTab(`sound that's stuck ${delay} is waited for once, and heard afterward`, async tab => {
    await open(tab, quartet, { tape: {}, prepare: hold });
    await tab.click(bar(8));
    assert.ok(!(await hasNotice(tab)));
    assert.ok(await tab.run(isLitAfter, 5000, hearScore), "It waited for over five seconds.");
    await tab.click(choose("flute", "cornet", "horn"), stand("flute"));
    for (const control of [hearScore, button.cue, stand("cornet"), button.march, hearScore]) {
      assert.ok(await tab.run(isLitAfter, 0, control), `${control} waited again.`);
      assert.ok(await hasNotice(tab));
    }

    await releaseSound(tab);
    await tab.waitFor("main:not(:has(.no-sound))");
    await tab.waitASecond();
    await rollTapeTo(tab, 1);
    await tab.click(hearScore);
    await pictureStarts(tab);
    assert.ok(!(await hasNotice(tab)));
    const tape = await finishTape(tab);
    assert.equal(peak(between(tape, 0, 1)), 0);
    assert.deepEqual(pitchesIn(between(tape, 1, 1.5)), [65, 72]);
  });

  testInTab(`pressing again doesn't prolong the wait for sound stuck ${delay}`, async tab => {
    await open(tab, quartet, { tape: {}, prepare: hold });
    await tab.click(bar(8));
    await tab.run(isLitAfter, 2500, hearScore);
    assert.ok(await tab.run(isLitAfter, 2500, hearScore), "The wait began again.");
  });
}

// This runs in the page, and makes one of the browser's constructors or methods throw.
function refuse(path) {
  const [type, method] = path.split(".");
  const refusal = function () {
    throw new DOMException("Refused.", "NotSupportedError");
  };
  if (method) window[type].prototype[method] = refusal;
  else window[type] = refusal;
}

for (const call of [
  "AudioContext",
  "AudioContext.resume",
  "AudioBuffer",
  "AudioBuffer.copyToChannel",
  "AudioBufferSourceNode",
  "AudioBufferSourceNode.start",
  "AudioNode.connect",
  "ConvolverNode",
  "GainNode",
  "Worker",
]) {
  testInTab(`the picture plays though the browser refuses ${call}`, async tab => {
    await open(tab, quartet);
    await tab.run(refuse, call);
    await tab.click(cue(["flute", "cornet", "horn"], 8));
    await tab.waitFor(".playhead, [role=alert] button");
    assert.equal(await tab.count(".heard.sounding"), 3);
    assert.ok(await hasNotice(tab));
  });
}

// This runs in the page, and has the tape take so long to refuse each time that it's woken.
function refuseWakingAfter(ms) {
  const get = () => new Promise((_, reject) => setTimeout(() => reject(new DOMException()), ms));
  Object.defineProperty(window, "waking", { get, configurable: true });
}

testInTab("a refusal that's slow to come is waited for once", async tab => {
  await open(tab, quartet, { tape: {} });
  await tab.click(bar(8));
  await tab.run(refuseWakingAfter, 3000);
  await tab.click(hearScore);
  await pictureStarts(tab);
  assert.ok(await tab.run(isLitAfter, 0, hearScore), "It waited again.");
});
