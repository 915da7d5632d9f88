fn quarters(pitches: [Int]) -> List<Note> {
  List.filled_by(pitches.size, i => Note { start: i * 4, length: 4, pitch: pitches[i] })
}

expect shifted(quarters([60, 64]), -2) == quarters([58, 62])
expect [59, 60, 70].map(pitch_name) == ["B3", "C4", "B♭4"]

test "a tune sounds alike in another key, but not with other steps or another rhythm" {
  tune = quarters([60, 64])
  expect sound_alike(tune, quarters([53, 57]))
  expect not sound_alike(tune, quarters([60, 63]))
  expect not sound_alike(tune, quarters([60, 64, 67]))
  expect not sound_alike(tune, [tune[0], Note { ..tune[1], length: 2 }])
  expect not sound_alike(tune, [tune[0], Note { ..tune[1], start: 6 }])
}

test "a silent bar is only like another" {
  expect sound_alike([], [])
  expect not sound_alike([], quarters([60]))
}
