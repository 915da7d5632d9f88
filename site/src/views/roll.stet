// The picture of one bar, with what was heard laid over what the score asks for.
import ../playback
import ../rules/blend { Tone }
import ../rules/notes { pitch_name, steps_per_bar, steps_per_beat }
import ../session
import ../words
import ./plot { Head, Scale, Tail }

// The scale stays the same for a whole game, so that one cue can be compared with another.
live range = session.game.march.pitch_range()
live scale = Scale { lowest: @range.0 - 2, highest: @range.1 + 3 }

pub view Roll() {
  live description = if session.heard.is_empty() {
    "The score of bar {session.bar + 1}"
  } else {
    "Heard: {session.heard.map(tone => words.note_label(tone.note)).join(", ")}"
  }

  <div class="frame">
    <svg
      class="roll"
      role="img"
      aria-label={@description}
      class.has-blend={not session.heard.is_empty()}
    >
      <Grid/>
      for seat in session.compared { <ScoredPart seat={seat}/> }
      for i, tone in session.heard key i { <HeardTone tone={tone}/> }
      if playback.position is some(now) {
        <rect class="playhead" x={plot.x(F64(now.step))} width={plot.x(1.0)} height="100%"/>
      }
    </svg>
  </div>
}

view Grid() {
  for pitch in @scale.lowest..=@scale.highest {
    <line
      class="rule"
      class.strong={pitch % 12 == 0}
      x2="100%"
      y1={@scale.y(pitch)}
      y2={@scale.y(pitch)}
    />
    if pitch % 12 == 0 {
      <text class="octave" x="-5" y={@scale.y(pitch)}>{pitch_name(pitch)}</text>
    }
  }
  for beat in 0..=steps_per_bar / steps_per_beat {
    at = plot.x(F64(beat * steps_per_beat))
    <line class="rule strong" x1={at} x2={at} y2="100%"/>
  }
}

view ScoredPart(seat: Int) {
  live part = session.game.march.parts[seat]
  live line = @part.as_scored(session.bar)

  <g class="scored {@part.instrument.name}">
    for i, note in @line key i {
      <g class.sounding={playback.piece == :score and playback.is_sounding(note)}>
        <Tail class="band" note={note} scale={@scale}/>
      </g>
    }
    if @line.first() is some(first) {
      <text x={plot.head_x(first)} y={@scale.y(first.pitch)} dx="-4" dy="-10">
        {@part.instrument.label}
      </text>
    }
  </g>
}

view HeardTone(tone: Tone) {
  live note = tone.note
  live unison =
    session.heard.count(other => (other.note.start, other.note.pitch) == (@note.start, @note.pitch))

  <g class="heard" class.sounding={playback.piece != :score and playback.is_sounding(@note)}>
    <title>{words.note_label(@note)}</title>
    <g class={tone.voice?.name}>
      <Tail class="tail" note={@note} scale={@scale}/>
      <Head class="head" note={@note} scale={@scale} r="4.5"/>
    </g>
    if @unison > 1 {
      <text x={plot.head_x(@note)} y={@scale.y(@note.pitch)} dx="4" dy="14">"×{@unison}"</text>
    }
  </g>
}
