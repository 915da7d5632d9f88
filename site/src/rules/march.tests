fn rising(from: Int, by: Int) -> List<Note> {
  [Note { start: 0, length: 8, pitch: from }, Note { start: 8, length: 8, pitch: from + by }]
}

fn repeating(instrument: Instrument, notes: List<Note>) -> Part {
  Part { instrument, bars: List.filled(bar_count, notes) }
}

test "a page comes out in the key of whoever reads it" {
  page = repeating(:cornet, rising(60, 4))
  expect page.as_scored(0) == rising(58, 4)
  expect Instrument.all.map(reader => page.read_by(reader, 0)[0].pitch)
    == [72, 60, 58, 58, 53, 51, 46, 46, 46, 39]
}

test "a part that's another in a new key is refused, until one bar differs" {
  var march = March("Test", 0)
  expect march.add(repeating(:cornet, rising(60, 4)))
  expect not march.add(repeating(:horn, rising(65, 4)))

  odd_bar = each(0..bar_count)
  bars = List.filled_by(bar_count, bar => rising(65, if bar == odd_bar { 3 } else { 4 }))
  expect march.add(Part { instrument: :horn, bars })
  expect march.parts.size == 2
}
