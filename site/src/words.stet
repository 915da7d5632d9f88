// The sentences and labels that the page works out.

pub fn signed(semitones: Int) -> Text {
  if semitones < 0 { "−{-semitones}" } else if semitones > 0 { "+{semitones}" } else { "±0" }
}

expect [-2, 0, 12].map(signed) == ["−2", "±0", "+12"]
