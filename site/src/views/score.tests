import ../rules/game { Game, MarchNumber }
import ../rules/march { Bar }
import ../rules/wind { Wind }

test "every note of a part fits on its card" (wind: Wind, number: MarchNumber, bar: Bar) {
  for part in Game(wind, number).march.parts {
    line = part.as_scored(bar)
    scale = Scale.around(line, card_reach)
    expect line.all(note => scale.lowest < note.pitch < scale.highest)
  }
}
