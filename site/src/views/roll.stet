// The picture of one bar, with what was heard laid over what the score asks for.
import ../library
import ../playback
import ../rules/blend { Tone }
import ../rules/guess { is_matched }
import ../rules/notes { Note, pitch_name, steps_per_bar, steps_per_beat }
import ../rules/tracing { Tracing, is_in_blend }
import ../session
import ../sound/waking
import ../words
import ./plot { Contour, Head, Scale, Tail }

// The scale stays the same for a whole game, so that one cue can be compared with another.
live scale = Scale.for_march(library.game.march)

// Only a playing's first note does this, so the player is free to scroll away afterward.
task come_into_sight {
  restart on playback.start_count

  if playback.position is not none { Window.scroll_into_view("picture") }
}

// Where a drag of the tracing began, and its shift at the time.
data Grip { y: F64, shift: Int }

fn drag_tracing(grip: Grip, event: PointerEvent) {
  semitones = (grip.y - event.y) / event.height * @scale.rows()
  session.slide_tracing(grip.shift + (semitones.round().to_int() else return))
}

pub view Roll() {
  var grip: Grip? = none
  live description = if session.heard.is_empty() {
    "The score of bar {session.bar + 1}"
  } else {
    "Heard: {words.note_labels(session.heard)}"
  }

  <div id="picture" class="frame">
    <svg
      class="roll"
      role="img"
      aria-label={@description}
      class.has-blend={not session.heard.is_empty()}
      class.has-tracing={session.tracing is not none}
      on.pointerdown={
        if event.button == 0 and session.tracing is some(traced) {
          @grip = Grip { y: event.y, shift: traced.shift }
        }
      }
      on.pointermove={if @grip is some(grip) { drag_tracing(grip, event) }}
      on.pointerup={@grip = none}
      on.pointercancel={@grip = none}
    >
      <Grid/>
      for seat in session.compared { <ScoredPart seat={seat}/> }
      if session.tracing is some(traced) { <TracedPart traced={traced}/> }
      for i, tone in session.unheard key i { <UnheardNote note={tone.note}/> }
      for i, tone in session.heard key i {
        <HeardTone tone={tone} is_accounted_for={is_matched(i, session.heard, session.guess)}/>
      }
      if playback.position is some(now) {
        <rect class="playhead" x={plot.x(F64(now.step))} width={plot.x(1.0)} height="100%"/>
      }
    </svg>
    <div role="status">
      if waking.has_failed and not playback.is_muted {
        <p class="no-sound warning">"The sound isn't working. Follow the picture."</p>
      }
    </div>
  </div>
}

view Grid() {
  for pitch in @scale.lowest..=@scale.highest {
    <line
      class="rule"
      class.strong={pitch % 12 == 0}
      x2="100%"
      y1={@scale.y(pitch)}
      y2={@scale.y(pitch)}
    />
    if pitch % 12 == 0 {
      <text class="octave" x="-5" y={@scale.y(pitch)}>{pitch_name(pitch)}</text>
    }
  }
  for beat in 0..=steps_per_bar / steps_per_beat {
    at = plot.x(F64(beat * steps_per_beat))
    <line class="rule strong" x1={at} x2={at} y2="100%"/>
  }
}

// The pitch at which each seat's name is written.
live name_rows = @scale.spread(session.compared.filter_map(seat => {
  last = try library.game.march.parts[seat].as_scored(session.bar).last()
  (seat, last.pitch)
}))

view ScoredPart(seat: Int) {
  live part = library.game.march.parts[seat]
  live line = @part.as_scored(session.bar)

  <g class="scored {@part.instrument.name}">
    for i, note in @line key i {
      <g class.sounding={playback.piece == :score and playback.is_sounding(note)}>
        <Tail class="band" note={note} scale={@scale}/>
      </g>
    }
    // A name goes in the margin, where no note can be, and a thread leads to it from its last note.
    if not session.is_performing
        and @line.last() is some(last)
        and @name_rows.get(seat) is some(row) {
      <line
        class="thread"
        x1={plot.tail_x(last)}
        y1={@scale.y(last.pitch)}
        x2="100%"
        y2={@scale.y(row)}
      />
      <text class="name" x="100%" y={@scale.y(row)} dx="10">{@part.instrument.label}</text>
    }
  </g>
}

view TracedPart(traced: Tracing) {
  live line = traced.notes(session.bar, library.game.march)

  <g class="traced {library.game.instrument(traced.page).name}">
    for i, note in @line key i {
      if playback.piece == :tracing and playback.is_sounding(note) {
        <g class="sounding"><Tail class="glow" note={note} scale={@scale}/></g>
      }
    }
    <Contour notes={@line} scale={@scale} head_radius={8.0}/>
    for i, note in @line key i {
      <Head
        class={if is_in_blend(note, session.heard) { "fit" } else { "gap" }}
        note={note}
        scale={@scale}
        r="6"
      />
    }
  </g>
}

// How many of these tones have their heads in the same place as this note's.
fn in_unison(note: Note, tones: [Tone]) -> Int {
  tones.count(other => (other.note.start, other.note.pitch) == (note.start, note.pitch))
}

view HeardTone(tone: Tone, is_accounted_for: Bool) {
  live note = tone.note
  live unison = in_unison(@note, session.heard)
  live left = in_unison(@note, session.left)
  live is_played = match playback.piece {
    some(:cue | :taste | :march) => true
    some(:guess) => is_accounted_for
    some(:left) => not is_accounted_for
    some(:score | :tracing) | none => false
  }

  <g
    class="heard"
    class.accounted={is_accounted_for}
    class.sounding={@is_played and playback.is_sounding(@note)}
  >
    <title>{words.note_label(@note)}</title>
    <g class={tone.voice?.name}>
      <Tail class="tail" note={@note} scale={@scale}/>
      <Head class="head" note={@note} scale={@scale} r="4.5"/>
    </g>
    if @unison > 1 {
      <text x={plot.head_x(@note)} y={@scale.y(@note.pitch)} dx="4" dy="14">
        // A note that's left would otherwise hide that its twin is accounted for.
        if 0 < @left < @unison { "{@left}/{@unison}" } else { "×{@unison}" }
      </text>
    }
  </g>
}

// A guessed note that matches nothing has a hollow diamond for its head, and a dotted tail.
view UnheardNote(note: Note) {
  live unison = in_unison(note, session.unheard)

  <g class="unheard" class.sounding={playback.piece == :guess and playback.is_sounding(note)}>
    <title>"{words.note_label(note)}, guessed but not heard"</title>
    <Tail class="tail" note={note} scale={@scale}/>
    <svg x={plot.head_x(note)} y={@scale.y(note.pitch)}>
      <path class="diamond" d="M-4.5 0l4.5-8l4.5 8l-4.5 8z"/>
      if @unison > 1 { <text dx="6" dy="-6">"×{@unison}"</text> }
    </svg>
  </g>
}
