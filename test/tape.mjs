// Records the built page's Web Audio, holds it up, and measures what was recorded.
const sampleRate = 48_000;

// This runs in the page, and gives it a tape in place of a loudspeaker. The tape only moves when
// it's told to, and like a phone's sound, not until the page has resumed it.
export function connectTape() {
  const context = new OfflineAudioContext(1, 5 * 48_000, 48_000);
  const resume = context.resume.bind(context);
  let isAwake = false;
  let recording;
  context.resume = async () => {
    await window.waking;
    isAwake = true;
  };
  window.AudioContext = function () {
    return context;
  };

  function roll() {
    if (!isAwake) throw new Error("The page never resumed its sound.");
    if (recording) resume();
    else recording = context.startRendering();
  }

  window.rollTapeTo = async seconds => {
    const paused = context.suspend(seconds);
    roll();
    await paused;
  };

  window.finishTape = async () => {
    roll();
    return [...(await recording).getChannelData(0)];
  };
}

// This runs in the page, and keeps the synthesizer's worker from starting until `releaseSound`.
function holdWorkers() {
  const post = Worker.prototype.postMessage;
  const released = new Promise(resolve => (window.releaseSound = resolve));
  Worker.prototype.postMessage = function (...message) {
    released.then(() => post.apply(this, message));
  };
}

// This runs in the page, and keeps the tape asleep until `releaseSound`, like a wireless speaker.
function holdWaking() {
  window.waking = new Promise(resolve => (window.releaseSound = resolve));
}

export const delays = [
  ["being made", holdWorkers],
  ["waking", holdWaking],
];

export const pictureStarts = tab => tab.waitFor(".playhead");
export const pictureStops = tab => tab.waitFor(".roll:not(:has(.playhead))");
export const finishTape = tab => tab.run(() => window.finishTape());
export const waitASecond = tab => tab.run(() => new Promise(resolve => setTimeout(resolve, 1000)));

export const between = (tape, from, to) => tape.slice(from * sampleRate, to * sampleRate);
export const peak = samples => samples.reduce((most, sample) => Math.max(most, Math.abs(sample)), 0);

// How much there is of a pitch, which may lie between two semitones.
export function strength(samples, pitch) {
  const turn = (2 * Math.PI * 440 * 2 ** ((pitch - 69) / 12)) / sampleRate;
  const sum = wave => samples.reduce((total, sample, i) => total + sample * wave(turn * i), 0);
  return Math.hypot(sum(Math.cos), sum(Math.sin)) / samples.length;
}

// The pitches that sound from C3 to E5. The notes that these tests play have no overtones so low.
export function pitchesIn(samples) {
  const pitches = Array.from({ length: 29 }, (_, i) => 48 + i);
  return pitches.filter(pitch => strength(samples, pitch) > 0.01);
}
