// The one way that sound leaves the page.
import browser
import random
import tasks
import worker
import ../rules/blend { Tone }
import ../rules/instrument { Instrument }
import ./synth { Stereo }

// This leaves time to light the notes within five seconds.
pub const patience = 4500ms

pub port Speaker {
  // Answers once the browser is ready to make sound, or with `silent` if it refuses. It makes none.
  wake() within forever -> awake | silent

  // Answers once the sound has started, or with `silent` if this browser can't make any.
  play(tones: List<Tone>, band: List<Instrument>, step_seconds: F64) within patience
    -> started | silent

  stop()

  // Drops whatever is still ringing, which `stop` leaves to die away.
  cut_off()
}

pub data WebAudio {}

// Whatever the browser throws is a panic, which mustn't take the picture with it.
pub WebAudio is Speaker {
  fn wake(self) -> Speaker.wake {
    await tasks.isolated(() => await warm_up()) catch _ { :silent }
  }

  fn play(self, tones: List<Tone>, band: List<Instrument>, step_seconds: F64) -> Speaker.play {
    await tasks.isolated(() => await perform(tones, band, step_seconds)) catch _ { :silent }
  }

  fn stop(self) { fade_out() }

  fn cut_off(self) { replace_output() }
}

data Output { context: AudioContext, input: GainNode, exit: GainNode }

// A browser allows sound only after a click or a key press, so this is made for the first note.
var output: Output? = none

// The volume control of what's playing.
var fader: GainNode? = none

fn warm_up() -> Speaker.wake {
  if await ready_output() is none { return :silent }

  // The synthesizer's worker has to be downloaded, which can get stuck too.
  if await worker.run(() => true) is none { :silent } else { :awake }
}

fn perform(tones: List<Tone>, band: List<Instrument>, step_seconds: F64) -> Speaker.play {
  opened = await ready_output() else return :silent
  samples = await worker.run(() => synth.render(tones, band, step_seconds)) else return :silent
  start(samples, opened)
  :started
}

fn ready_output() -> Output? {
  if @output is none and window.supports("AudioContext") { @output = open_output(AudioContext()) }

  // A phone suspends a page's sound during a call, and doesn't bring it back. Waking can take a
  // while, and the picture mustn't run ahead meanwhile.
  await (try @output).context.resume() catch _ { return none }
  @output
}

fn start(samples: Stereo, to: Output) {
  buffer =
    AudioBuffer(length: samples.left.size, number_of_channels: 2, sample_rate: synth.sample_rate)
  buffer.copy_to_channel(samples.left, 0)
  buffer.copy_to_channel(samples.right, 1)
  source = AudioBufferSourceNode(to.context, buffer: buffer)
  volume = GainNode(to.context)
  source.connect(volume)
  volume.connect(to.input)
  source.start()
  @fader = volume
}

// A sound that was just cut off would click.
fn fade_out() {
  volume = @fader.take() else return
  volume.gain.set_target_at_time(0, volume.context.current_time, 0.015)
}

// An echo can't be emptied, so a new one takes its place.
fn replace_output() {
  ringing = @output.take() else return
  ringing.exit.disconnect()
  @output = open_output(ringing.context)
}

fn open_output(context: AudioContext) -> Output {
  input = GainNode(context)
  exit = GainNode(context)
  roof = ConvolverNode(context, buffer: roof_echo(context.sample_rate))

  // A convolver gets louder as the rate drops, as it does on a headset. That would distort a
  // musician who's mostly in one ear.
  echo = GainNode(context, gain: 0.35 * min(context.sample_rate / 44_100.0, 1.0))
  input.connect(exit)
  input.connect(roof)
  roof.connect(echo)
  echo.connect(exit)
  exit.connect(context.destination)
  Output { context, input, exit }
}

// A short burst of fading noise stands in for the ring of the bandstand's roof.
fn roof_echo(sample_rate: F64) -> AudioBuffer {
  length = 36_000
  buffer = AudioBuffer(length: length, number_of_channels: 2, sample_rate: sample_rate)
  var rng = random.new(1)
  for channel in 0..2 {
    var noise = List<F32>()
    for i in 0..length {
      noise.push(F32((rng.float() - 0.5) * (1.0 - F64(i) / F64(length)).pow(4.0)))
    }

    buffer.copy_to_channel(noise, channel)
  }

  buffer
}
