#!/usr/bin/env node
// Measures the built page's text in a high-contrast theme, going by its pixels.
import assert from "node:assert/strict";
import { testInTab } from "./chromium.mjs";
import {
  bar, button, choose, cue, every, finishQuartet, gale, menu, musician, open, part, quartet, reader,
  slip, stand, swap, withoutMotion,
} from "./page.mjs";

const scale = 2;
const readable = 4.5;
const chosen = ":is([aria-pressed=true], [aria-selected=true])";

function boxAround(boxes) {
  const least = side => Math.floor(Math.min(...boxes.map(box => box[side])));
  const most = side => Math.ceil(Math.max(...boxes.map(box => box[side])));
  const [x, y] = [least("left"), least("top")];
  return { x, y, width: most("right") - x, height: most("bottom") - y };
}

// This runs in the page. For each line of text in what matches, it gives the commonest color there,
// which is the ground, and the contrast of the ink with it.
function measureText(clip, scale, selector) {
  // This is WCAG's measure, with its allowance for glare.
  const linear = byte => (byte <= 10 ? byte / 3294.6 : ((byte / 255 + 0.055) / 1.055) ** 2.4);
  const lightOf = ([r, g, b]) => 0.2126 * linear(r) + 0.7152 * linear(g) + 0.0722 * linear(b) + 0.05;

  function measure({ x, y, width, height }) {
    const area = [x - clip.x, y - clip.y, width, height].map(length => length * scale);
    const { data } = window.screenshots.text.getImageData(...area);
    const lights = Array.from({ length: data.length / 4 }, (_, i) => lightOf(data.subarray(4 * i)));
    const shades = [...Map.groupBy(lights, light => light).values()];
    const [[ground]] = shades.sort((a, b) => b.length - a.length);

    // The ink is the plainest hundredth of the pixels, since a letter's edges are blended.
    const contrasts = lights.map(light => Math.max(light / ground, ground / light));
    contrasts.sort((a, b) => b - a);
    return { ground, contrast: contrasts[Math.floor(contrasts.length / 100)] };
  }

  return [...document.querySelectorAll(selector)].flatMap(element => {
    const lines = [];
    const texts = document.createTreeWalker(element, NodeFilter.SHOW_TEXT);
    while (texts.nextNode()) {
      const text = texts.currentNode.data.trim();
      if (!text || !texts.currentNode.parentElement.checkVisibility()) continue;
      const range = new Range();
      range.selectNode(texts.currentNode);
      const boxes = [...range.getClientRects()].filter(box => box.width > 4);
      lines.push(...boxes.map(box => ({ text, ...measure(box) })));
    }
    return lines;
  });
}

// It's far quicker to take a picture of just what matches.
async function measure(tab, selector) {
  const clip = boxAround(await tab.boxesOf(selector));
  await tab.screenshot("text", clip);
  const lines = await tab.run(measureText, clip, scale, selector);
  assert.ok(lines.length > 0, `${selector} has no text.`);
  return lines;
}

async function unreadable(tab, selector) {
  const faint = (await measure(tab, selector)).filter(line => line.contrast < readable);
  return faint.map(line => `${line.text}: ${line.contrast.toFixed(1)}`);
}

// What's chosen has to stand out from its like as much as WCAG asks of a control's state.
async function assertLooksChosen(tab, kind) {
  const [{ ground }] = await measure(tab, `${kind}${chosen}`);
  for (const other of await measure(tab, `${kind}:not(${chosen})`)) {
    assert.ok(Math.max(ground / other.ground, other.ground / ground) >= 3, `${other.text} looks chosen.`);
  }
}

async function traceFluteInGale(tab, theme) {
  // This is tall enough to show the whole page, or the whole help.
  const screen = [1280, 1600, scale];
  const media = { "forced-colors": "active", "prefers-color-scheme": theme, ...withoutMotion };
  await open(tab, gale, { screen, media, sound: "off" });
  await tab.click(cue(["piccolo", "flute", "cornet"], 1), part("flute"));
}

const others = ["clarinet", "horn", "alto_sax", "tenor_sax", "trombone", "euphonium", "tuba"];

// Each stage carries on from the one before, and may say which part of the page is in front.
const stages = [
  ["with the whole band cued", [...choose(...others), button.cue]],
  [
    "with a mark, and a page in hand",
    [reader("cornet"), button.pencilItIn, button.nameNotes, stand("horn")],
  ],
  ["after a miss and a peg", [stand("clarinet"), ...swap("tuba", "cornet"), button.clear]],
  ["in a pencil's menu", [slip("tuba"), every.nameInMenu], menu],
  ["in the help", [button.help, button.listKeys], "dialog"],
  ["in the forecast", [button.closeHelp, button.newMarch], "dialog"],
];

for (const theme of ["light", "dark"]) {
  testInTab(`the chosen line, tab and card can be read and told apart, in the ${theme}`, async tab => {
    await traceFluteInGale(tab, theme);
    assert.deepEqual(await unreadable(tab, `.entry, ${bar(1)}, ${part("flute")}`), []);
    for (const kind of [every.bar, every.part]) await assertLooksChosen(tab, kind);
  });

  testInTab(`all text can be read at each stage of a game, in the ${theme}`, async tab => {
    await traceFluteInGale(tab, theme);
    const faults = [];
    for (const [stage, clicks, within = "main"] of stages) {
      await tab.click(clicks);
      faults.push(...(await unreadable(tab, within)).map(fault => `${stage}, ${fault}`));
    }

    await open(tab, quartet);
    await tab.click(finishQuartet, button.march);
    faults.push(...(await unreadable(tab, "main")).map(fault => `in the finale, ${fault}`));
    assert.deepEqual(faults, []);
  });

  testInTab(`a button looks disabled only while it is, in the ${theme}`, async tab => {
    await traceFluteInGale(tab, theme);
    const inkOf = async control => (await measure(tab, control))[0].contrast;
    const enabled = await inkOf(button.hearScore);
    assert.equal(await inkOf(button.clear), enabled);
    await tab.click(button.clear);
    assert.notEqual(await inkOf(button.clear), enabled);
    await tab.click(musician("flute"));
    assert.equal(await inkOf(button.clear), enabled);
  });

  testInTab(`whatever is chosen looks it, even under the mouse, in the ${theme}`, async tab => {
    await traceFluteInGale(tab, theme);
    await tab.click(cue(["horn"], 2), reader("cornet"));
    for (const kind of [every.musician, every.bar, every.part, every.reader, every.cueInNotebook]) {
      await assertLooksChosen(tab, kind);
      for (const target of [`${kind}${chosen}`, `${kind}:not(${chosen})`]) {
        await tab.moveMouse(await tab.pointIn(target));
        assert.deepEqual(await unreadable(tab, kind), []);
        await assertLooksChosen(tab, kind);
      }
    }
  });
}
