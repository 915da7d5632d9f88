import ../rules/game { Game, MarchNumber }

test "every scored note fits in its bar's thumbnail" (number: MarchNumber) {
  for part in Game(:gale, number).march.parts {
    for note in bars.flat_map(bar => part.as_scored(bar)) {
      expect thumbnail_scale.lowest < note.pitch < thumbnail_scale.highest
    }
  }
}
