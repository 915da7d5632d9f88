// The built page's controls, and the steps of a game. No script finds a control for itself. A move
// is a list of controls, which `tab.click` takes in turn.
import { setTimeout as sleep } from "node:timers/promises";
import { connectTape } from "./tape.mjs";

export const addressOf = (wind, number) => `/?wind=${wind}&march=${number}`;

// The flute holds the cornet's page, the cornet the horn's, the horn the tuba's, and the tuba the
// flute's.
export const quartet = addressOf("breeze", 4);
export const gale = addressOf("gale", 17);

export const button = {
  newMarch: "[aria-label='New march']",
  copyLink: "[aria-label='Copy a link to this march']",
  soundOff: "[aria-label='Turn the sound off']",
  soundOn: "[aria-label='Turn the sound on']",
  help: "[aria-label='How to play']",
  listKeys: "dialog summary",
  closeHelp: "dialog .primary",
  march: "button.march",
  clear: ".podium .ghost",
  cue: "button.cue",
  hearCue: "button:has(.key-heard)",
  hearScore: "button:has(.key-scored)",
  hearTracing: ".hear-tracing",
  hearGuess: ".hear-guess",
  hearLeft: ".hear-left",
  nameNotes: ".desk summary",
  offer: ".offer",
  pencilItIn: ".pencil",
};

// Each of these matches every control of its kind.
export const every = {
  musician: ".musician",
  bar: "[role=tab]",
  part: ".part",
  reader: ".readers button",
  cueInNotebook: "button.entry",
  nameInMenu: "[role=menuitemcheckbox]",
};

export const musician = name => `.seat.${name} ${every.musician}`;
export const plate = name => `.seat.${name} .plate`;
export const stand = name => `.seat.${name} .stand`;
export const slip = name => `.seat.${name} .slip`;
export const bar = number => `${every.bar}:nth-of-type(${number})`;
export const part = name => `${every.part}.${name}`;
export const reader = name => `${every.reader}.${name}`;
export const menu = "[role=menu]";

export const choose = (...names) => names.map(musician);
export const cue = (names, number) => [...choose(...names), bar(number), button.cue];
export const swap = (one, other) => [stand(one), stand(other)];
export const finishQuartet = ["cornet", "horn", "tuba"].flatMap(other => swap("flute", other));

export const withoutMotion = { "prefers-reduced-motion": "reduce" };

// Whatever is set here lasts for the tab's later visits. `tape` has `connectTape`'s settings, and
// `prepare` runs in the page before its own scripts do.
export async function open(tab, address, { hasTouch, screen, media, tape, prepare, sound } = {}) {
  if (hasTouch) await tab.addTouchScreen();
  if (screen) await tab.resize(...screen);
  if (media) await tab.emulateMedia(media);
  if (tape) await tab.prepare(connectTape, tape);
  if (prepare) await tab.prepare(prepare);
  await tab.visit(address);
  await tab.waitFor(".roll");
  if (sound === "off") await tab.click(button.soundOff);
}

// The keys choose the cornet, the horn and the tuba.
export async function openReadyToCue(tab, settings) {
  await open(tab, quartet, settings);
  await tab.press("2", "3", "4");
}

export const pictureStarts = tab => tab.waitFor(".playhead");
export const firstStepShows = tab => tab.waitFor(".playhead[x='0.00%']");
export const pictureStops = tab => tab.waitFor(".roll:not(:has(.playhead))");

// This also ends any playing, so moves that were made with the sound off leave the tape blank.
export async function turnSoundOn(tab) {
  await tab.click(button.soundOn);
  await pictureStops(tab);
}

export async function stopMusic(tab) {
  await tab.press("Escape");
  await pictureStops(tab);
}

// Pencils in the name at this place in a page's menu, and closes the menu.
export async function mark(tab, holder, place) {
  await tab.click(slip(holder), `${every.nameInMenu}:nth-of-type(${place})`);
  await tab.waitFor(`${slip(holder)} .names`);
  await tab.press("Escape");
  await tab.waitFor(`body:not(:has(${menu}))`);
}

// Goes to another page, and presses Back so long afterward. The browser has to have kept this one.
export async function leaveFor(tab, ms) {
  await tab.run(() => (window.wasKept = true));
  await tab.visit("/icon.svg");
  await tab.waitFor("pre");
  await sleep(ms);
  await tab.back();
  await tab.waitFor(".roll");
  if (!(await tab.run(() => window.wasKept))) throw new Error("Back loaded the page afresh.");
}
