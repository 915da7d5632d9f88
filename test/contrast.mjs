#!/usr/bin/env node
// Measures the built page's text in a high-contrast theme, going by its pixels.
import assert from "node:assert/strict";
import { testInTab } from "./chromium.mjs";

const scale = 2;
const readable = 4.5;
const chosen = ":is([aria-pressed=true], [aria-selected=true])";

// This runs in the page.
function boxAround(selector) {
  const boxes = [...document.querySelectorAll(selector)].map(one => one.getBoundingClientRect());
  const least = side => Math.floor(Math.min(...boxes.map(box => box[side])));
  const most = side => Math.ceil(Math.max(...boxes.map(box => box[side])));
  const [x, y] = [least("left"), least("top")];
  return { x, y, width: most("right") - x, height: most("bottom") - y };
}

// This runs in the page. For each line of text in what matches, it gives the commonest color there,
// which is the ground, and the contrast of the ink with it.
async function measureText(png, clip, scale, selector) {
  const bytes = Uint8Array.from(atob(png), character => character.charCodeAt(0));
  const image = await createImageBitmap(new Blob([bytes]));
  const pen = new OffscreenCanvas(image.width, image.height).getContext("2d", { willReadFrequently: true });
  pen.drawImage(image, 0, 0);

  // This is WCAG's measure, with its allowance for glare.
  const linear = byte => (byte <= 10 ? byte / 3294.6 : ((byte / 255 + 0.055) / 1.055) ** 2.4);
  const lightOf = ([r, g, b]) => 0.2126 * linear(r) + 0.7152 * linear(g) + 0.0722 * linear(b) + 0.05;

  function measure({ x, y, width, height }) {
    const area = [x - clip.x, y - clip.y, width, height].map(length => length * scale);
    const { data } = pen.getImageData(...area);
    const lights = Array.from({ length: data.length / 4 }, (_, i) => lightOf(data.subarray(4 * i)));
    const shades = [...Map.groupBy(lights, light => light).values()];
    const [[ground]] = shades.sort((a, b) => b.length - a.length);

    // The ink is the plainest hundredth of the pixels, since a letter's edges are blended.
    const contrasts = lights.map(light => Math.max(light / ground, ground / light));
    contrasts.sort((a, b) => b - a);
    return { ground, contrast: contrasts[Math.floor(contrasts.length / 100)] };
  }

  return [...document.querySelectorAll(selector)].flatMap(element => {
    const lines = [];
    const texts = document.createTreeWalker(element, NodeFilter.SHOW_TEXT);
    while (texts.nextNode()) {
      const text = texts.currentNode.data.trim();
      if (!text || !texts.currentNode.parentElement.checkVisibility()) continue;
      const range = new Range();
      range.selectNode(texts.currentNode);
      const boxes = [...range.getClientRects()].filter(box => box.width > 4);
      lines.push(...boxes.map(box => ({ text, ...measure(box) })));
    }
    return lines;
  });
}

// It's far quicker to take a picture of just what matches.
async function measure(tab, selector) {
  const clip = { ...(await tab.run(boxAround, selector)), scale: 1 };
  const { data } = await tab.send("Page.captureScreenshot", { clip, optimizeForSpeed: true });
  const lines = await tab.run(measureText, data, clip, scale, selector);
  assert.ok(lines.length > 0, `${selector} has no text.`);
  return lines;
}

async function unreadable(tab, selector) {
  const faint = (await measure(tab, selector)).filter(line => line.contrast < readable);
  return faint.map(line => `${line.text}: ${line.contrast.toFixed(1)}`);
}

// What's chosen has to stand out from its like as much as WCAG asks of a control's state.
async function assertLooksChosen(tab, kind) {
  const [{ ground }] = await measure(tab, `${kind}${chosen}`);
  for (const other of await measure(tab, `${kind}:not(${chosen})`)) {
    assert.ok(Math.max(ground / other.ground, other.ground / ground) >= 3, `${other.text} looks chosen.`);
  }
}

async function traceFluteInGale(tab, theme) {
  // This is tall enough to show the whole page, or the whole help.
  const screen = { width: 1280, height: 1600, deviceScaleFactor: scale, mobile: false };
  await tab.send("Emulation.setDeviceMetricsOverride", screen);
  await tab.send("Emulation.setEmulatedMedia", {
    features: [
      { name: "forced-colors", value: "active" },
      { name: "prefers-color-scheme", value: theme },
      { name: "prefers-reduced-motion", value: "reduce" },
    ],
  });
  await tab.visit("/?wind=gale&march=17");
  await tab.click("[aria-label='Turn the sound off']");
  await tab.cue(["piccolo", "flute", "cornet"], 1);
  await tab.click(".part.flute");
}

async function hover(tab, selector) {
  const firstBox = wanted => document.querySelector(wanted).getBoundingClientRect().toJSON();
  const { x, y } = await tab.run(firstBox, selector);
  await tab.send("Input.dispatchMouseEvent", { type: "mouseMoved", x: x + 9, y: y + 9 });
}

const swap = (one, other) => [`.${one} .stand`, `.${other} .stand`];
const others = ["clarinet", "horn", "alto_sax", "tenor_sax", "trombone", "euphonium", "tuba"];

// Each stage carries on from the one before, and may say which part of the page is in front.
const stages = [
  ["with the whole band cued", [...others.map(name => `.${name} .musician`), "button.cue"]],
  ["with a mark, and a page in hand", [".readers .cornet", ".pencil", "summary", ".horn .stand"]],
  ["after a miss and a peg", [".clarinet .stand", ...swap("tuba", "cornet"), ".podium .ghost"]],
  ["in a pencil's menu", [".tuba .slip", "[role=menuitemcheckbox]"], "[role=menu]"],
  ["in the help", ["[aria-label='How to play']", "dialog summary"], "dialog"],
  ["in the forecast", ["dialog .primary", "[aria-label='New march']"], "dialog"],
];

for (const theme of ["light", "dark"]) {
  testInTab(`the chosen line, tab and card can be read and told apart, in the ${theme}`, async tab => {
    await traceFluteInGale(tab, theme);
    assert.deepEqual(await unreadable(tab, ".entry, [role=tab]:first-of-type, .part.flute"), []);
    for (const kind of ["[role=tab]", ".part"]) await assertLooksChosen(tab, kind);
  });

  testInTab(`all text can be read at each stage of a game, in the ${theme}`, async tab => {
    await traceFluteInGale(tab, theme);
    const faults = [];
    for (const [stage, clicks, within = "main"] of stages) {
      for (const control of clicks) await tab.click(control);
      faults.push(...(await unreadable(tab, within)).map(fault => `${stage}, ${fault}`));
    }

    await tab.visit("/?wind=breeze&march=4");
    const finish = ["cornet", "horn", "tuba"].flatMap(other => swap("flute", other));
    for (const control of [...finish, "button.march"]) await tab.click(control);
    faults.push(...(await unreadable(tab, "main")).map(fault => `in the finale, ${fault}`));
    assert.deepEqual(faults, []);
  });

  testInTab(`a button looks disabled only while it is, in the ${theme}`, async tab => {
    await traceFluteInGale(tab, theme);
    const inkOf = async button => (await measure(tab, button))[0].contrast;
    const enabled = await inkOf("button:has(.key-scored)");
    assert.equal(await inkOf(".podium .ghost"), enabled);
    await tab.click(".podium .ghost");
    assert.notEqual(await inkOf(".podium .ghost"), enabled);
    await tab.click(".flute .musician");
    assert.equal(await inkOf(".podium .ghost"), enabled);
  });

  testInTab(`whatever is chosen looks it, even under the mouse, in the ${theme}`, async tab => {
    await traceFluteInGale(tab, theme);
    await tab.cue(["horn"], 2);
    await tab.click(".readers .cornet");
    for (const kind of [".musician", "[role=tab]", ".part", ".readers button", "button.entry"]) {
      await assertLooksChosen(tab, kind);
      for (const target of [`${kind}${chosen}`, `${kind}:not(${chosen})`]) {
        await hover(tab, target);
        assert.deepEqual(await unreadable(tab, kind), []);
        await assertLooksChosen(tab, kind);
      }
    }
  });
}
