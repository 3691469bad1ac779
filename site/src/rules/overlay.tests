import ./course { degree }
import ./helpers { holds_at, is_at, outline_of, rectangle }

fn corner_pairs(overlay: Overlay) -> List<(Int, Int)> {
  overlay.corners.map(pair => (pair.deed, pair.survey))
}

fn line_pairs(overlay: Overlay) -> List<(Int, Int)> {
  overlay.lines.map(pair => (pair.deed else -1, pair.survey else -1))
}

test "a deed that runs the other way round is paired with a survey that has an extra pin" {
  deed = outline_of([(95, 100), (5, 150), (275, 100), (185, 150)])
  survey = outline_of([(0, 60), (0, 90), (90, 100), (180, 150), (270, 100)])
  overlay = Overlay(deed, survey)
  expect overlay.turn == -5 * degree and not overlay.is_in_doubt
  expect corner_pairs(overlay) == [(0, 0), (1, 4), (2, 3), (3, 2)]
  expect line_pairs(overlay) == [(3, 0), (3, 1), (2, 2), (1, 3), (0, 4)]
}

test "a corner isn't paired with one that has a nearer partner, or with one that's far off" {
  pinned = outline_of([(0, 147), (0, 3), (90, 100), (180, 150), (270, 100)])
  expect corner_pairs(Overlay(pinned, rectangle(100, 150))) == [(0, 0), (2, 1), (3, 2), (4, 3)]
  expect corner_pairs(Overlay(rectangle(140, 150), rectangle(100, 150))) == [(0, 0), (1, 1)]
}

test "a notch's lines have no counterpart" {
  notched = outline_of([(0, 150), (90, 60), (180, 40), (90, 40), (180, 110), (270, 100)])
  expect line_pairs(Overlay(notched, rectangle(100, 150)))
    == [(0, 0), (1, 1), (4, 2), (5, 3), (2, -1), (3, -1)]
}

test "holding a corner settles which side the extra width is on" {
  (deed, survey) = (rectangle(100, 150), rectangle(104, 150))
  unsettled = Overlay(deed, survey)
  expect unsettled.is_in_doubt and is_at(unsettled.drawn().points[0], 0.0, 0.0)

  settled = Overlay(deed, survey, held: holds_at([2]))
  expect not settled.is_in_doubt and is_at(settled.drawn().points[0], 4.0, 0.0)
  expect settled.corners.map(pair => settled.apart(pair).round()) == [4.0, 4.0, 0.0, 0.0]
  expect Overlay(deed, survey, held: Holds.of(CornerPair { deed: 9, survey: 2 })).is_in_doubt
}

// The turn of each position that isn't turned as the drawn one is, in whole degrees.
fn other_turns(overlay: Overlay, deed: Outline) -> List<Int> {
  turns = overlay.positions.map(it => deed.courses[0].turn_to(it.outline.courses[0]))
  Set.of(turns.filter(turn => turn != overlay.turn).map(turn => turn / degree)).keys().sorted()
}

test "a rival that differs in its turn outlasts a hold, and swings about the held corner" {
  (deed, survey) = (rectangle(120, 120), outline_of([(0, 120), (88, 120), (180, 120), (268, 120)]))
  corner = each(0..4)
  overlay = Overlay(deed, survey, held: holds_at([corner]))
  expect overlay.turn == 0 and other_turns(overlay, deed) == [-2] and overlay.is_in_doubt

  pin = survey.points[corner]
  for it in overlay.positions { expect is_at(it.outline.points[corner], pin.x, pin.y) }
}

test "a hold does settle which way up a rectangle lies" {
  (deed, survey) = (rectangle(150, 100), rectangle(100, 150))
  unsettled = Overlay(deed, survey)
  expect other_turns(unsettled, deed) == [-unsettled.turn / degree] and unsettled.is_in_doubt

  settled = Overlay(deed, survey, held: Holds.of(unsettled.corners[each(0..4)]))
  expect other_turns(settled, deed) == [] and not settled.is_in_doubt
}

test "a turn that's far from the one drawn outlasts a hold, if it too pairs those corners" {
  (deed, survey) = (rectangle(120, 120), outline_of([(20, 120), (70, 120), (200, 120), (250, 120)]))
  overlay = Overlay(deed, survey, held: holds_at([0]))
  expect other_turns(overlay, deed) == [-overlay.turn / degree]
}

fn leaning_square() -> Outline { outline_of([(2, 120), (90, 120), (182, 120), (270, 120)]) }

test "a second hold settles the turn, and leaves no position at another" {
  (corners, degrees) = each(([0, 1], 2), ([2, 0], 1), ([0, 3], 0))
  overlay = Overlay(rectangle(120, 120), leaning_square(), held: holds_at(corners))
  expect overlay.turn == degrees * degree and overlay.drawn().courses[0].azimuth == overlay.turn
  expect overlay.positions.map(it => it.cause) == [:drawn, :moved_corner, :moved_corner]
  expect overlay.positions.all(it => it.outline.courses == overlay.drawn().courses)
  expect not overlay.is_in_doubt
}

test "if one of two holds isn't a pair, it's as if only the other were held" {
  (deed, survey) = (rectangle(120, 120), leaning_square())
  held = holds_at([1]).holding(CornerPair { deed: each(0, 2, 9), survey: 3 })
  expect Overlay(deed, survey, held: held) == Overlay(deed, survey, held: holds_at([1]))
}
