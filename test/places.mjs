#!/usr/bin/env node
// Measures where the built page's music comes from, at the far end of Chromium's Web Audio.
import assert from "node:assert/strict";
import { testInTab } from "./chromium.mjs";
import {
  addressOf, bar, button, choose, every, gale, musician, open, part, pictureStarts, pictureStops,
  quartet, reader, swap, turnSoundOn,
} from "./page.mjs";
import { between, finishTape, peak, rollTapeTo, strength } from "./tape.mjs";

// This runs in the page. A place leaves out the roof's echo.
function takeRoofOff() {
  ConvolverNode.prototype.connect = () => {};
}

const dry = { tape: {}, prepare: takeRoofOff };

// Records the playing that the last of these clicks starts. A page has only one tape.
async function record(tab, ...clicks) {
  await tab.click(...clicks);
  await pictureStarts(tab);
  return finishTape(tab);
}

const power = side => side.reduce((sum, sample) => sum + sample * sample, 0);

// This is the place of one pitch, or else of the whole sound.
function assertPlace(tape, wanted, pitch) {
  const [left, right] = tape.map(side => (pitch ? strength([side], pitch) ** 2 : power(side)));
  const place = (100 * right) / (left + right);
  assert.ok(Math.abs(place - wanted) < 1, `${pitch ?? "It"} is at ${place}%, not ${wanted}%.`);
}

// The quartet's last bar opens with a held C5, two F4s and an F3. The cornet and the horn share a
// pitch, and the tuba has the flute's as an overtone, so those are measured apart.
for (const [names, places] of [
  [[], { 53: 90 }],
  [["flute", "cornet"], { 72: 10, 65: 37 }],
  [["flute", "horn"], { 72: 10, 65: 63 }],
]) {
  testInTab(`the score is spread, with ${names.join(" and ") || "nobody"} chosen`, async tab => {
    await open(tab, quartet, dry);
    const held = between(await record(tab, choose(...names), bar(8), button.hearScore), 0, 1.4);
    for (const [pitch, place] of Object.entries(places)) assertPlace(held, place, Number(pitch));
  });
}

for (const [width, height] of [
  [1366, 650],
  [390, 664],
]) {
  testInTab(`a musician alone has their place in the band, at ${width} by ${height}`, async tab => {
    await open(tab, gale, { ...dry, screen: [width, height] });
    for (const [name, place] of Object.entries({ horn: 46, alto_sax: 54, piccolo: 10, flute: 19 })) {
      assertPlace(await record(tab, musician(name), button.hearScore), place);
      await open(tab, gale);
    }
  });
}

testInTab("a pegged musician keeps their place through the march", async tab => {
  await open(tab, quartet, { ...dry, tape: { seconds: 17 } });
  assertPlace(await record(tab, swap("flute", "cornet")), 37);
  await open(tab, quartet);
  const march = await record(tab, button.march);
  const barSeconds = 16 * 0.13;
  for (let i = 0; i < 8; i++) assertPlace(between(march, i * barSeconds, (i + 1) * barSeconds), 37);
});

testInTab("a cue has its pegged players' places, and sounds the same ever after", async tab => {
  await open(tab, gale, { ...dry, sound: "off" });
  await tab.click(swap("tenor_sax", "trombone"), swap("tuba", "cornet"));
  await turnSoundOn(tab);
  const first = await record(tab, choose("cornet", "tenor_sax", "trombone"), button.cue);

  // These are the tenor sax's first note, the trombone's first, and the cornet's F5.
  assertPlace(between(first, 0, 0.72), 63, 60);
  assertPlace(between(first, 0.72, 1.44), 72, 56);
  assertPlace(between(first, 1.98, 2.16), 37, 77);

  for (const control of [button.hearCue, button.hearGuess, every.cueInNotebook]) {
    await open(tab, gale);
    assert.ok(String(await record(tab, control)) === String(first), `${control} sounds different.`);
  }
});

for (const [what, ...clicks] of [
  ["the tracing", part("cornet"), reader("tuba"), button.hearTracing],
  ["a cue of stray pages", choose("piccolo", "flute", "clarinet"), button.cue],
]) {
  testInTab(`${what} is the same in both ears`, async tab => {
    await open(tab, gale, dry);
    const [left, right] = await record(tab, ...clicks);
    assert.ok(peak([left]) > 0.25 && left.every((sample, i) => sample === right[i]));
  });
}

testInTab("the largest band's chord is whole in each ear and in one speaker", async tab => {
  await open(tab, gale, { tape: {} });
  const tape = await record(tab, bar(8), button.hearScore);
  assert.ok(peak(tape) < 1, "It distorts.");

  const [left, right] = between(tape, 0, 1.4);
  for (const sides of [[left], [right], [left, right]]) {
    for (const pitch of [87, 75, 68, 63, 56, 44]) {
      const beside = Math.max(strength(sides, pitch - 1), strength(sides, pitch + 1));
      assert.ok(strength(sides, pitch) > Math.max(0.005, 4 * beside), `${pitch} is missing.`);
    }
  }
});

testInTab("turning the sound off silences both sides", async tab => {
  await open(tab, gale, { tape: {} });
  await tab.click(bar(8), button.hearScore);
  await pictureStarts(tab);
  await rollTapeTo(tab, 0.5);
  await tab.click(button.soundOff);
  await pictureStops(tab);
  for (const side of await finishTape(tab)) {
    assert.ok(peak(between([side], 0, 0.5)) > 0.25 && peak(between([side], 1.5, 5)) < 0.0001);
  }
});

// One ear gets the most from an end seat that plays alone, and the echo adds to it.
testInTab("the tuba doesn't distort at a headset's sample rate", async tab => {
  await open(tab, addressOf("gale", 3), { tape: { rate: 16_000 } });
  const most = peak(await record(tab, musician("tuba"), bar(4), button.hearScore));
  assert.ok(0.25 < most && most < 1, `It peaks at ${most}.`);
});
