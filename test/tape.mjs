// Records the built page's Web Audio, holds it up, and measures what was recorded.
const sampleRate = 48_000;

// This runs in the page, and gives it a tape in place of a loudspeaker. The tape only moves when
// it's told to, and like a phone's sound, not until the page has resumed it.
export function connectTape({ rate = 48_000, seconds = 5 }) {
  const context = new OfflineAudioContext(2, seconds * rate, rate);
  const resume = context.resume.bind(context);
  let isAwake = false;
  let recording;
  context.resume = async () => {
    await window.waking;
    isAwake = true;
  };
  window.AudioContext = function () {
    return context;
  };

  function roll() {
    if (!isAwake) throw new Error("The page never resumed its sound.");
    if (recording) resume();
    else recording = context.startRendering();
  }

  window.rollTapeTo = async seconds => {
    const paused = context.suspend(seconds);
    roll();
    await paused;
  };

  // Bytes leave the page far faster than a list of numbers does.
  window.finishTape = async () => {
    roll();
    const recorded = await recording;
    return [0, 1].map(side => {
      let bytes = "";
      for (const byte of new Uint8Array(recorded.getChannelData(side).buffer)) {
        bytes += String.fromCharCode(byte);
      }
      return btoa(bytes);
    });
  };
}

// This runs in the page, and keeps the synthesizer's worker from starting until `releaseSound`.
function holdWorkers() {
  const post = Worker.prototype.postMessage;
  const released = new Promise(resolve => (window.releaseSound = resolve));
  Worker.prototype.postMessage = function (...message) {
    released.then(() => post.apply(this, message));
  };
}

// This runs in the page, and keeps the tape asleep until `releaseSound`, like a wireless speaker.
function holdWaking() {
  window.waking = new Promise(resolve => (window.releaseSound = resolve));
}

export const delays = [
  ["being made", holdWorkers],
  ["waking", holdWaking],
];

export const releaseSound = tab => tab.run(() => window.releaseSound());
export const rollTapeTo = (tab, seconds) => tab.run(end => window.rollTapeTo(end), seconds);

// A tape is the left ear's samples and the right's.
export async function finishTape(tab) {
  const sides = await tab.run(() => window.finishTape());
  return sides.map(text => new Float32Array(new Uint8Array(Buffer.from(text, "base64")).buffer));
}

export const between = (tape, from, to) =>
  tape.map(side => side.subarray(from * sampleRate, to * sampleRate));

export const peak = tape =>
  Math.max(...tape.map(side => side.reduce((most, sample) => Math.max(most, Math.abs(sample)), 0)));

// How much there is of a pitch, which may lie between two semitones, once the sides are mixed into
// one speaker.
export function strength(tape, pitch) {
  const turn = (2 * Math.PI * 440 * 2 ** ((pitch - 69) / 12)) / sampleRate;
  const sum = wave => side => side.reduce((total, sample, i) => total + sample * wave(turn * i), 0);
  const mixed = wave => tape.map(sum(wave)).reduce((left, right) => left + right) / tape.length;
  return Math.hypot(mixed(Math.cos), mixed(Math.sin)) / tape[0].length;
}

// The pitches that sound from C3 to E5. The notes that these tests play have no overtones so low.
export function pitchesIn(tape) {
  const pitches = Array.from({ length: 29 }, (_, i) => 48 + i);
  return pitches.filter(pitch => strength(tape, pitch) > 0.01);
}
