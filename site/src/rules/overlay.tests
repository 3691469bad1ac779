import ./course { degree }
import ./helpers { is_at, outline_of, rectangle }

fn corner_pairs(overlay: Overlay) -> List<(Int, Int)> {
  overlay.corners.map(pair => (pair.deed, pair.survey))
}

fn line_pairs(overlay: Overlay) -> List<(Int, Int)> {
  overlay.lines.map(pair => (pair.deed else -1, pair.survey else -1))
}

test "a deed that runs the other way round is paired with a survey that has an extra pin" {
  deed = outline_of([(95, 100), (5, 150), (275, 100), (185, 150)])
  survey = outline_of([(0, 60), (0, 90), (90, 100), (180, 150), (270, 100)])
  overlay = Overlay(deed, survey)
  expect overlay.fit.turn == -5 * degree and not overlay.is_in_doubt
  expect corner_pairs(overlay) == [(0, 0), (1, 4), (2, 3), (3, 2)]
  expect line_pairs(overlay) == [(3, 0), (3, 1), (2, 2), (1, 3), (0, 4)]
}

test "a notch's lines have no counterpart" {
  notched = outline_of([(0, 150), (90, 60), (180, 40), (90, 40), (180, 110), (270, 100)])
  expect line_pairs(Overlay(notched, rectangle(100, 150)))
    == [(0, 0), (1, 1), (4, 2), (5, 3), (2, -1), (3, -1)]
}

test "holding a corner settles which side the extra width is on" {
  (deed, survey) = (rectangle(100, 150), rectangle(104, 150))
  unsettled = Overlay(deed, survey)
  expect unsettled.is_in_doubt and is_at(unsettled.deed.points[0], 0.0, 0.0)

  settled = Overlay(deed, survey, held: CornerPair { deed: 2, survey: 2 })
  expect not settled.is_in_doubt and is_at(settled.deed.points[0], 4.0, 0.0)
  expect settled.corners.map(pair => settled.apart(pair).round()) == [4.0, 4.0, 0.0, 0.0]
  expect Overlay(deed, survey, held: CornerPair { deed: 9, survey: 2 }).is_in_doubt
}
