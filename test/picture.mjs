#!/usr/bin/env node
// Looks at the built page's pixels, since a note that's in the markup may still be see-through,
// covered, cut off or the color of the paper.
import assert from "node:assert/strict";
import { testInTab } from "./chromium.mjs";
import { bar, button, cue, mark, open, part, quartet, swap, withoutMotion } from "./page.mjs";

// This runs in the page. It gives each match's place in the picture, with room for its stroke.
function boxesInPicture(selector) {
  const picture = document.querySelector(".roll").getBoundingClientRect();
  return [...document.querySelectorAll(selector)].map(element => {
    const { left, top, width, height, right, bottom } = element.getBoundingClientRect();
    const isInside =
      picture.left <= left && right <= picture.right && picture.top < top && bottom < picture.bottom;
    if (!isInside) throw new Error(`${selector} is outside the picture.`);
    const stroke = parseFloat(getComputedStyle(element).strokeWidth);
    return [left - stroke / 2, top - stroke / 2, width + stroke, height + stroke];
  });
}

// This runs in the page. It gives the percentage of each box that plainly differs in two pictures.
function measureChanges(boxes) {
  const { before, after } = window.screenshots;
  return boxes.map(box => {
    const [one, other] = [before, after].map(pen => pen.getImageData(...box).data);
    let changed = 0;
    for (let at = 0; at < one.length; at += 4) {
      if ([0, 1, 2].some(color => Math.abs(one[at + color] - other[at + color]) > 40)) changed++;
    }

    return Math.round((100 * changed) / (one.length / 4));
  });
}

const hide = selector =>
  document.querySelectorAll(selector).forEach(element => (element.style.visibility = "hidden"));
const unfade = () =>
  document.querySelectorAll(".accounted").forEach(element => element.classList.remove("accounted"));
const putOutLights = () =>
  document.querySelectorAll(".sounding").forEach(element => element.classList.remove("sounding"));

// Something shows if the picture looks different there once `undo` has taken it away.
async function assertShows(tab, selector, count, undo) {
  await tab.run(() => document.querySelector(".roll").scrollIntoView({ block: "center" }));
  const boxes = await tab.run(boxesInPicture, selector);
  assert.equal(boxes.length, count, `How many match ${selector}: ${boxes.length}`);

  await tab.screenshot("before");
  await tab.run(undo, selector);
  await tab.screenshot("after");
  const changes = await tab.run(measureChanges, boxes);
  assert.ok(Math.min(...changes) >= 20, `${undo.name} changed ${selector} by ${changes}%.`);
}

for (const [width, scheme] of [
  [1280, "light"],
  [360, "dark"],
]) {
  const media = { "prefers-color-scheme": scheme, ...withoutMotion };
  const settings = { screen: [width, 800], media };

  // Each part has two notes in the last bar.
  testInTab(`stray and pegged notes show and light up, at ${width} in the ${scheme}`, async tab => {
    await open(tab, quartet, settings);
    await tab.click(swap("flute", "cornet"), cue(["cornet", "horn", "tuba"], 8));
    await tab.waitFor(".roll:has(.heard .cornet) > :nth-child(3 of .heard.sounding)");
    await assertShows(tab, ".sounding .head", 3, putOutLights);
    await assertShows(tab, ".heard .head", 6, hide);
    await assertShows(tab, ".heard .tail", 6, hide);
  });

  // Horn on the cornet's page is right, and Cornet on the tuba's matches nothing.
  testInTab(`faint and unheard notes show and light up, at ${width} in the ${scheme}`, async tab => {
    await open(tab, quartet, settings);
    await mark(tab, "cornet", 2);
    await mark(tab, "tuba", 2);
    await tab.click(cue(["cornet", "horn", "tuba"], 8), button.hearGuess);
    await tab.waitFor(".unheard.sounding");
    await assertShows(tab, ".sounding :is(.head, .diamond)", 2, putOutLights);
    await assertShows(tab, ".unheard .diamond", 2, hide);
    await assertShows(tab, ".accounted .head", 2, hide);
    await assertShows(tab, ".accounted .tail", 2, unfade);
  });

  testInTab(`the tracing lights up, at ${width} in the ${scheme}`, async tab => {
    await open(tab, quartet, settings);
    await tab.click(part("horn"), bar(8), button.hearTracing);
    await tab.waitFor(".glow");
    await assertShows(tab, ".glow", 1, hide);
  });

  testInTab(`the score's notes show and light up, at ${width} in the ${scheme}`, async tab => {
    await open(tab, quartet, settings);
    await tab.click(bar(8), button.hearScore);
    await tab.waitFor(".scored .sounding");
    await assertShows(tab, ".sounding .band", 4, putOutLights);
    await assertShows(tab, ".scored .band", 8, hide);
  });
}
