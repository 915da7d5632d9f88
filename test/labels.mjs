#!/usr/bin/env node
// Checks that, from 320 pixels up and at each stage of a game, every button of the built page holds
// its whole label, a press on that label reaches it, and the page doesn't scroll sideways.
import assert from "node:assert/strict";
import { testInTab } from "./chromium.mjs";
import {
  addressOf, button, choose, finishQuartet, gale, open, part, quartet, reader, slip, stand, swap,
  withoutMotion,
} from "./page.mjs";

// This runs in the page. A label is a button's words and icons.
function findFaults() {
  const faults = [];
  const root = document.documentElement;
  const front = document.querySelector("dialog[open], [role=menu]") ?? root;
  for (const wide of [root, front]) {
    if (wide.scrollWidth > wide.clientWidth) faults.push(`${wide.localName} scrolls sideways`);
  }

  function labelOf(button) {
    const boxes = [...button.querySelectorAll(":scope > svg")].map(svg => svg.getBoundingClientRect());
    const texts = document.createTreeWalker(button, NodeFilter.SHOW_TEXT);
    while (texts.nextNode()) {
      // Names that don't fit on a slip are cut off on purpose, and their count shows instead.
      const names = texts.currentNode.parentElement.closest(".names");
      if (names?.offsetLeft > 0) continue;
      const range = new Range();
      range.selectNode(texts.currentNode);
      boxes.push(...range.getClientRects());
    }
    return boxes.filter(box => box.width > 0);
  }

  const buttons = "button, summary, [role=tab], [role=menuitemcheckbox]";
  for (const button of front.querySelectorAll(buttons)) {
    if (!button.checkVisibility()) continue;
    const name = button.ariaLabel ?? button.textContent;
    button.scrollIntoView({ block: "nearest", inline: "nearest" });
    const { left, top, right, bottom } = button.getBoundingClientRect();
    if (left < -0.5 || right > root.clientWidth + 0.5) faults.push(`${name} is off the screen`);
    for (const box of labelOf(button)) {
      const spill = Math.max(left - box.left, box.right - right, top - box.top, box.bottom - bottom);
      if (spill > 0.5) faults.push(`${name} doesn't hold its label`);
      for (const x of [box.left + 1, box.left + box.width / 2, box.right - 1]) {
        const reached = document.elementFromPoint(x, box.top + box.height / 2);
        if (!button.contains(reached)) faults.push(`a press on ${name} goes astray`);
      }
    }
  }
  return [...new Set(faults)];
}

// Phones come first. A wider layout is tightest just beside a width at which it changes, and the
// bandstand's changes are at 793 and 1141, or 16 more with a scroll bar.
const widths = [
  ...[320, 330, 340, 360, 375, 390, 412, 430, 450, 470, 500, 501, 568],
  ...[620, 640, 641, 740, 793, 809, 861, 1020, 1021, 1141, 1157, 1400],
];

// Each stage carries on from the one before.
const games = {
  [quartet]: {
    "before any move": [],
    "after a miss": swap("flute", "horn"),
    "with a group chosen": choose("flute", "cornet", "horn"),
    "with a swap on offer": [...swap("flute", "horn"), button.cue, part("horn"), reader("cornet")],
    "while the march plays": finishQuartet,
    "once it has stopped": [button.march],
  },
  [addressOf("squall", 21)]: {
    "with a page in hand": [stand("euphonium")],
    "in the help": [button.help, button.listKeys],
    "in the forecast": [button.closeHelp, button.newMarch],
  },
  [gale]: {
    "with the whole band traced": [
      ...choose("piccolo", "flute", "clarinet", "cornet", "horn", "alto_sax", "tenor_sax"),
      ...choose("trombone", "euphonium", "tuba"),
      ...[button.cue, part("euphonium"), reader("flute"), button.pencilItIn],
    ],
    "after a peg and a miss, while the march plays": [
      ...[button.offer, ...swap("clarinet", "horn"), button.march, stand("tuba")],
    ],
    "in a pencil's menu": [slip("tuba")],
  },
};

// A finger's buttons are larger, and a mouse's scroll bar takes some of the width.
for (const hasTouch of [true, false]) {
  for (const [address, stages] of Object.entries(games)) {
    testInTab(`every label fits in ${address}, for a ${hasTouch ? "finger" : "mouse"}`, async tab => {
      await open(tab, address, { hasTouch, media: withoutMotion, sound: "off" });
      const faults = {};
      for (const [stage, clicks] of Object.entries(stages)) {
        await tab.click(clicks);
        for (const width of widths) {
          await tab.resize(width, 800);
          for (const fault of await tab.run(findFaults)) (faults[`${stage}, ${fault}`] ??= []).push(width);
        }
      }
      assert.deepEqual(Object.entries(faults).map(([fault, at]) => `${fault} at ${at}`), []);
    });
  }
}
