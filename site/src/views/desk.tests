import test_tabs { css }
import ../helpers { open_quartet }
import ../rules/game { Game, MarchNumber }

test "every scored note fits in its bar's thumbnail" (number: MarchNumber) {
  for part in Game(:gale, number).march.parts {
    for note in bars.flat_map(bar => part.as_scored(bar)) {
      expect thumbnail_scale.lowest < note.pitch < thumbnail_scale.highest
    }
  }
}

test "each thumbnail has its own bar's notes" with test_tabs {
  tab = open_quartet()
  counts = [1, 2, 8].map(number => tab.count(css("[role=tab]:nth-of-type({number}) line")))
  expect counts == [7 + 5 + 4 + 4, 6 + 5 + 4 + 4, 2 + 2 + 2 + 2]
}
