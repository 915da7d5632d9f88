// The sentences and labels that the page works out.
import ./rules/blend { Tone }
import ./rules/game { Game }
import ./rules/notes { Note, pitch_name, steps_per_beat }

pub fn signed(semitones: Int) -> Text {
  if semitones < 0 { "−{-semitones}" } else if semitones > 0 { "+{semitones}" } else { "±0" }
}

expect [-2, 0, 12].map(signed) == ["−2", "±0", "+12"]

pub fn listed(words: [Text]) -> Text {
  if words.size < 2 { return words.join("") }
  "{words[..words.size - 1].join(", ")} and {words[words.size - 1]}"
}

pub fn players(game: Game, seats: [Int]) -> Text {
  if seats.size == game.size() { return "the whole band" }
  listed(seats.map(seat => "{game.instrument(seat).label}"))
}

pub fn marks(game: Game, names: [Int]) -> Text {
  if names.is_empty() { "no marks" } else { "marked {players(game, names)}" }
}

const beat_fractions: List<Text> = ["", "¼", "½", "¾"]

pub fn note_label(note: Note) -> Text {
  beat = "{note.start / steps_per_beat + 1}{beat_fractions[note.start % steps_per_beat]}"
  "{pitch_name(note.pitch)} on beat {beat}"
}

pub fn note_labels(tones: [Tone]) -> Text { tones.map(tone => note_label(tone.note)).join(", ") }
