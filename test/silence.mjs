#!/usr/bin/env node
// Checks that the built page plays on, and says why it's silent, if its sound is stuck or refused.
import assert from "node:assert/strict";
import { testInTab } from "./chromium.mjs";
import {
  between,
  connectTape,
  delays,
  finishTape,
  peak,
  pictureStarts,
  pitchesIn,
  waitASecond,
} from "./tape.mjs";

// This runs in the page. It presses a button, and says whether notes are lit so long afterward.
async function isLitAfter(ms, button) {
  document.querySelector(button).click();
  await new Promise(requestAnimationFrame);
  await new Promise(resolve => setTimeout(resolve, ms));
  return document.querySelector(".sounding") !== null;
}

const hearScore = "button:has(.key-scored)";
const hasNotice = tab => tab.run(() => document.body.innerText.includes("sound isn't working"));

async function openWithTape(tab) {
  await tab.prepare(connectTape);
  await tab.visit("/?wind=breeze&march=4");
  await tab.click("[role=tab]:nth-of-type(8)");
}

for (const [delay, hold] of delays) {
  testInTab(`sound that's stuck ${delay} is waited for once, and heard afterward`, async tab => {
    await tab.prepare(hold);
    await openWithTape(tab);
    assert.ok(!(await hasNotice(tab)));
    assert.ok(await tab.run(isLitAfter, 5000, hearScore), "It waited for over five seconds.");
    for (const name of ["flute", "cornet", "horn"]) await tab.click(`.seat.${name} .musician`);
    await tab.click(".seat.flute .stand");
    for (const button of [hearScore, "button.cue", ".cornet .stand", "button.march", hearScore]) {
      assert.ok(await tab.run(isLitAfter, 0, button), `${button} waited again.`);
      assert.ok(await hasNotice(tab));
    }

    await tab.run(() => window.releaseSound());
    await tab.waitFor("main:not(:has(.no-sound))");
    await waitASecond(tab);
    await tab.run(() => window.rollTapeTo(1));
    await tab.click(hearScore);
    await pictureStarts(tab);
    assert.ok(!(await hasNotice(tab)));
    const tape = await finishTape(tab);
    assert.equal(peak(between(tape, 0, 1)), 0);
    assert.deepEqual(pitchesIn(between(tape, 1, 1.5)), [65, 72]);
  });

  testInTab(`pressing again doesn't prolong the wait for sound stuck ${delay}`, async tab => {
    await tab.prepare(hold);
    await openWithTape(tab);
    await tab.run(isLitAfter, 2500, hearScore);
    assert.ok(await tab.run(isLitAfter, 2500, hearScore), "The wait began again.");
  });
}

// This runs in the page, and makes one of the browser's constructors or methods throw.
function refuse(path) {
  const [type, method] = path.split(".");
  const refusal = function () {
    throw new DOMException("Refused.", "NotSupportedError");
  };
  if (method) window[type].prototype[method] = refusal;
  else window[type] = refusal;
}

for (const call of [
  "AudioContext",
  "AudioContext.resume",
  "AudioBuffer",
  "AudioBuffer.copyToChannel",
  "AudioBufferSourceNode",
  "AudioBufferSourceNode.start",
  "AudioNode.connect",
  "ConvolverNode",
  "GainNode",
  "Worker",
]) {
  testInTab(`the picture plays though the browser refuses ${call}`, async tab => {
    await tab.visit("/?wind=breeze&march=4");
    await tab.run(refuse, call);
    await tab.cue(["flute", "cornet", "horn"], 8);
    await tab.waitFor(".playhead, [role=alert] button");
    assert.equal(await tab.run(() => document.querySelectorAll(".heard.sounding").length), 3);
    assert.ok(await hasNotice(tab));
  });
}

// This runs in the page, and has the tape take so long to refuse each time that it's woken.
function refuseWakingAfter(ms) {
  const get = () => new Promise((_, reject) => setTimeout(() => reject(new DOMException()), ms));
  Object.defineProperty(window, "waking", { get, configurable: true });
}

testInTab("a refusal that's slow to come is waited for once", async tab => {
  await openWithTape(tab);
  await tab.run(refuseWakingAfter, 3000);
  await tab.click(hearScore);
  await pictureStarts(tab);
  assert.ok(await tab.run(isLitAfter, 0, hearScore), "It waited again.");
});
