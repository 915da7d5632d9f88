#!/usr/bin/env node
// Leaves the built page while it plays, and checks that nothing sounds or is lit after Back. The
// tape stands still meanwhile, as the browser's sound does.
import assert from "node:assert/strict";
import { testInTab } from "./chromium.mjs";
import { between, connectTape, finishTape, peak, pictureStarts, pitchesIn } from "./tape.mjs";

const textsOf = (tab, selector) =>
  tab.run(wanted => [...document.querySelectorAll(wanted)].map(one => one.textContent), selector);

async function assertNothingLit(tab) {
  assert.deepEqual(await textsOf(tab, ".playhead, .sounding, .no-sound"), []);
}

async function openQuartet(tab) {
  await tab.prepare(connectTape);
  await tab.visit("/?wind=breeze&march=4");
}

testInTab("after Back, the march has stopped, and plays again from its first bar", async tab => {
  await openQuartet(tab);
  await tab.run(() => window.releaseTimers());
  for (const other of ["cornet", "horn", "tuba"]) {
    for (const stand of ["flute", other]) await tab.click(`.${stand} .stand`);
  }
  await tab.waitFor("[role=tab]:nth-of-type(2)[aria-selected=true]");
  await tab.run(() => window.rollTapeTo(3));
  await tab.leaveFor(5000);
  await assertNothingLit(tab);
  assert.deepEqual(await textsOf(tab, "button.march"), ["Play the march 4 of 4"]);

  await tab.run(() => window.rollTapeTo(4));
  await tab.click("button.march");
  await tab.waitFor(".desk:has([role=tab]:first-of-type[aria-selected=true]) .playhead");
  const tape = await finishTape(tab);
  assert.equal(peak(between(tape, 3.01, 4)), 0);
  assert.deepEqual(pitchesIn(between(tape, 4, 4.25)), pitchesIn(between(tape, 0, 0.25)));
  assert.ok(peak(between(tape, 4, 4.25)) > 0.1);
});

testInTab("after Back, a cue has stopped, and can be heard whole for nothing", async tab => {
  await tab.prepare(() => (window.tapeSettings = { seconds: 8 }));
  await openQuartet(tab);
  await tab.cue(["flute", "cornet", "horn"], 1);
  await pictureStarts(tab);
  await tab.run(() => window.rollTapeTo(0.4));
  await tab.leaveFor(1000);
  await assertNothingLit(tab);

  await tab.run(() => window.rollTapeTo(4));
  await tab.click("button:has(.key-heard)");
  await tab.waitFor(".playhead[x='0.00%']");
  const tape = await finishTape(tab);
  assert.equal(peak(between(tape, 0.41, 4)), 0);
  assert.deepEqual(pitchesIn(between(tape, 4, 4.4)), pitchesIn(between(tape, 0, 0.4)));
  assert.ok(peak(between(tape, 6.2, 6.6)) > 0.1, "Its last beat is missing.");
  const notebook = ["1 point", "Bar 1: Flute, Cornet and Horn"];
  assert.deepEqual(await textsOf(tab, ".tally b, .entry"), notebook);
});
