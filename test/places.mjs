#!/usr/bin/env node
// Measures where the built page's music comes from, at the far end of Chromium's Web Audio.
import assert from "node:assert/strict";
import { testInTab } from "./chromium.mjs";
import {
  between,
  connectTape,
  finishTape,
  peak,
  pictureStarts,
  pictureStops,
  strength,
} from "./tape.mjs";

const quartet = "/?wind=breeze&march=4";
const gale = "/?wind=gale&march=17";
const hearScore = "button:has(.key-scored)";

// This runs in the page. A place leaves out the roof's echo.
function takeRoofOff() {
  ConvolverNode.prototype.connect = () => {};
}

async function openDry(tab, address) {
  await tab.prepare(takeRoofOff);
  await tab.prepare(connectTape);
  await tab.visit(address);
}

// Records the playing that the last of these clicks starts. A page has only one tape.
async function record(tab, ...clicks) {
  for (const control of clicks) await tab.click(control);
  await pictureStarts(tab);
  return finishTape(tab);
}

const bar = number => `[role=tab]:nth-of-type(${number})`;
const musician = name => `.seat.${name} .musician`;
const swap = (a, b) => [`.seat.${a} .stand`, `.seat.${b} .stand`];

// Makes these moves with the sound off, so that they leave the tape blank.
async function clickInSilence(tab, ...clicks) {
  await tab.click("[aria-label='Turn the sound off']");
  for (const control of clicks) await tab.click(control);
  await tab.click("[aria-label='Turn the sound on']");
  await pictureStops(tab);
}

const power = side => side.reduce((sum, sample) => sum + sample * sample, 0);

// This is the place of one pitch, or else of the whole sound.
function assertPlace(tape, wanted, pitch) {
  const [left, right] = tape.map(side => (pitch ? strength([side], pitch) ** 2 : power(side)));
  const place = (100 * right) / (left + right);
  assert.ok(Math.abs(place - wanted) < 1, `${pitch ?? "It"} is at ${place}%, not ${wanted}%.`);
}

// The quartet's last bar opens with a held C5, two F4s and an F3. The cornet and the horn share a
// pitch, and the tuba has the flute's as an overtone, so those are measured apart.
for (const [names, places] of [
  [[], { 53: 90 }],
  [["flute", "cornet"], { 72: 10, 65: 37 }],
  [["flute", "horn"], { 72: 10, 65: 63 }],
]) {
  testInTab(`the score is spread, with ${names.join(" and ") || "nobody"} chosen`, async tab => {
    await openDry(tab, quartet);
    const held = between(await record(tab, ...names.map(musician), bar(8), hearScore), 0, 1.4);
    for (const [pitch, place] of Object.entries(places)) assertPlace(held, place, Number(pitch));
  });
}

for (const [width, height] of [
  [1366, 650],
  [390, 664],
]) {
  testInTab(`a musician alone has their place in the band, at ${width} by ${height}`, async tab => {
    const screen = { width, height, deviceScaleFactor: 1, mobile: false };
    await tab.send("Emulation.setDeviceMetricsOverride", screen);
    await openDry(tab, gale);
    for (const [name, place] of Object.entries({ horn: 46, alto_sax: 54, piccolo: 10, flute: 19 })) {
      assertPlace(await record(tab, musician(name), hearScore), place);
      await tab.visit(gale);
    }
  });
}

testInTab("a pegged musician keeps their place through the march", async tab => {
  await tab.prepare(() => (window.tapeSettings = { seconds: 17 }));
  await openDry(tab, quartet);
  assertPlace(await record(tab, ...swap("flute", "cornet")), 37);
  await tab.visit(quartet);
  const march = await record(tab, "button.march");
  const barSeconds = 16 * 0.13;
  for (let i = 0; i < 8; i++) assertPlace(between(march, i * barSeconds, (i + 1) * barSeconds), 37);
});

testInTab("a cue has its pegged players' places, and sounds the same ever after", async tab => {
  await openDry(tab, gale);
  await clickInSilence(tab, ...swap("tenor_sax", "trombone"), ...swap("tuba", "cornet"));
  const cue = await record(tab, ...["cornet", "tenor_sax", "trombone"].map(musician), "button.cue");

  // These are the tenor sax's first note, the trombone's first, and the cornet's F5.
  assertPlace(between(cue, 0, 0.72), 63, 60);
  assertPlace(between(cue, 0.72, 1.44), 72, 56);
  assertPlace(between(cue, 1.98, 2.16), 37, 77);

  for (const button of ["button:has(.key-heard)", ".hear-guess", "button.entry"]) {
    await tab.visit(gale);
    assert.ok(String(await record(tab, button)) === String(cue), `${button} sounds different.`);
  }
});

for (const [what, ...clicks] of [
  ["the tracing", ".part.cornet", ".readers .tuba", ".hear-tracing"],
  ["a cue of stray pages", ...["piccolo", "flute", "clarinet"].map(musician), "button.cue"],
]) {
  testInTab(`${what} is the same in both ears`, async tab => {
    await openDry(tab, gale);
    const [left, right] = await record(tab, ...clicks);
    assert.ok(peak([left]) > 0.25 && left.every((sample, i) => sample === right[i]));
  });
}

testInTab("the largest band's chord is whole in each ear and in one speaker", async tab => {
  await tab.prepare(connectTape);
  await tab.visit(gale);
  const tape = await record(tab, bar(8), hearScore);
  assert.ok(peak(tape) < 1, "It distorts.");

  const [left, right] = between(tape, 0, 1.4);
  for (const sides of [[left], [right], [left, right]]) {
    for (const pitch of [87, 75, 68, 63, 56, 44]) {
      const beside = Math.max(strength(sides, pitch - 1), strength(sides, pitch + 1));
      assert.ok(strength(sides, pitch) > Math.max(0.005, 4 * beside), `${pitch} is missing.`);
    }
  }
});

testInTab("turning the sound off silences both sides", async tab => {
  await tab.prepare(connectTape);
  await tab.visit(gale);
  for (const control of [bar(8), hearScore]) await tab.click(control);
  await pictureStarts(tab);
  await tab.run(() => window.rollTapeTo(0.5));
  await tab.click("[aria-label='Turn the sound off']");
  await pictureStops(tab);
  for (const side of await finishTape(tab)) {
    assert.ok(peak(between([side], 0, 0.5)) > 0.25 && peak(between([side], 1.5, 5)) < 0.0001);
  }
});

// One ear gets the most from an end seat that plays alone, and the echo adds to it.
testInTab("the tuba doesn't distort at a headset's sample rate", async tab => {
  await tab.prepare(() => (window.tapeSettings = { rate: 16_000 }));
  await tab.prepare(connectTape);
  await tab.visit("/?wind=gale&march=3");
  const most = peak(await record(tab, musician("tuba"), bar(4), hearScore));
  assert.ok(0.25 < most && most < 1, `It peaks at ${most}.`);
});
