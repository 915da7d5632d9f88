#!/usr/bin/env node
// Measures the built page's text in a high-contrast theme, going by its pixels.
import assert from "node:assert/strict";
import { testInTab } from "./chromium.mjs";

const scale = 2;
const readable = 4.5;

// This runs in the page. For each line of text in what matches, it gives the commonest color there,
// which is the ground, and the contrast of the ink with it.
async function measureText(png, scale, selector) {
  const bytes = Uint8Array.from(atob(png), character => character.charCodeAt(0));
  const image = await createImageBitmap(new Blob([bytes]));
  const pen = new OffscreenCanvas(image.width, image.height).getContext("2d", { willReadFrequently: true });
  pen.drawImage(image, 0, 0);

  // This is WCAG's measure, with its allowance for glare.
  const linear = byte => (byte <= 10 ? byte / 3294.6 : ((byte / 255 + 0.055) / 1.055) ** 2.4);
  const lightOf = ([r, g, b]) => 0.2126 * linear(r) + 0.7152 * linear(g) + 0.0722 * linear(b) + 0.05;

  function measure({ x, y, width, height }) {
    const { data } = pen.getImageData(...[x, y, width, height].map(length => length * scale));
    const lights = Array.from({ length: data.length / 4 }, (_, i) => lightOf(data.subarray(4 * i)));
    const [ground] = [...Map.groupBy(lights, light => light).values()].sort((a, b) => b.length - a.length)[0];
    const contrasts = lights.map(light => Math.max(light / ground, ground / light)).sort((a, b) => b - a);
    return { ground, contrast: contrasts[Math.floor(contrasts.length / 100)] };
  }

  return [...document.querySelectorAll(selector)].flatMap(element => {
    const lines = [];
    const texts = document.createTreeWalker(element, NodeFilter.SHOW_TEXT);
    while (texts.nextNode()) {
      const text = texts.currentNode.data.trim();
      if (!text || !texts.currentNode.parentElement.checkVisibility()) continue;
      const range = new Range();
      range.selectNode(texts.currentNode);
      const boxes = [...range.getClientRects()].filter(box => box.width > 4);
      lines.push(...boxes.map(box => ({ text, ...measure(box) })));
    }
    return lines;
  });
}

async function measure(tab, selector) {
  const { data } = await tab.send("Page.captureScreenshot");
  const lines = await tab.run(measureText, data, scale, selector);
  assert.ok(lines.length > 0, `${selector} has no text.`);
  return lines;
}

async function unreadable(tab, selector) {
  const faint = (await measure(tab, selector)).filter(line => line.contrast < readable);
  return faint.map(line => `${line.text}: ${line.contrast.toFixed(1)}`);
}

// What's chosen has to stand out from its like as much as WCAG asks of a control's state.
async function assertLooksChosen(tab, kind) {
  const chosen = ":is([aria-pressed=true], [aria-selected=true])";
  const [{ ground }] = await measure(tab, `${kind}${chosen}`);
  for (const other of await measure(tab, `${kind}:not(${chosen})`)) {
    assert.ok(Math.max(ground / other.ground, other.ground / ground) >= 3, `${other.text} looks chosen.`);
  }
}

async function traceFluteInGale(tab, theme) {
  const screen = { width: 1280, height: 1200, deviceScaleFactor: scale, mobile: false };
  await tab.send("Emulation.setDeviceMetricsOverride", screen);
  await tab.send("Emulation.setEmulatedMedia", {
    features: [
      { name: "forced-colors", value: "active" },
      { name: "prefers-color-scheme", value: theme },
      { name: "prefers-reduced-motion", value: "reduce" },
    ],
  });
  await tab.visit("/?wind=gale&march=17");
  await tab.click("[aria-label='Turn the sound off']");
  await tab.cue(["piccolo", "flute", "cornet"], 1);
  await tab.click(".part.flute");
}

for (const theme of ["light", "dark"]) {
  testInTab(`the chosen line, tab and card can be read and told apart, in the ${theme}`, async tab => {
    await traceFluteInGale(tab, theme);
    assert.deepEqual(await unreadable(tab, ".entry, [role=tab]:first-of-type, .part.flute"), []);
    for (const kind of ["[role=tab]", ".part"]) await assertLooksChosen(tab, kind);
  });
}
