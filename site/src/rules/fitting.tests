import ./course { Turn, degree }
import ./helpers { described, is_at, outline_of, rectangle }

// No turn of this lot lays it on itself.
fn l_shape() -> Outline {
  outline_of([(0, 100), (90, 40), (180, 70), (90, 85), (180, 30), (270, 125)])
}

test "any turn is found, whichever corner the deed begins at and whichever way it runs" (
  turn: Turn,
  start: u8,
  is_backward: Bool,
) {
  survey = l_shape()
  first = Int(start) % 6
  var courses = (survey.courses[first..] + survey.courses[..first]).map(it => it.turned(turn))
  if is_backward { courses = courses.reversed().map(it => it.reversed()) }

  deed = Outline(courses)
  found = Fitting(deed, survey)
  expect (found.best.turn + turn) % (360 * degree) == 0 and not found.is_in_doubt
  for corner in found.best.apply(deed, survey).corners() {
    expect survey.corners().any(other => is_at(corner, other.x, other.y))
  }
}

test "one moved corner doesn't pull the others out of place" {
  // The survey's last corner is 15 feet farther east, so two of its lines differ.
  deed = outline_of([(3, 100), (93, 40), (183, 70), (93, 85), (183, 30), (273, 125)])
  survey = outline_of([(0, 100), (90, 40), (180, 70), (90, 85), (153, 34), (270, 140)])
  found = Fitting(deed, survey)
  expect found.best.turn == -3 * degree and not found.is_in_doubt
  expect is_at(found.best.apply(deed, survey).points[4], 125.0, 30.0)
}

test "a square isn't turned on its side" {
  deed = outline_of([(92, 100), (182, 100), (272, 100), (2, 100)])
  expect Fitting(deed, rectangle(100, 100)).best.turn == -2 * degree
}

test "a lot that's simply wider could be held by either side, and is held at its beginning" {
  (deed, survey) = (rectangle(100, 150), rectangle(104, 150))
  found = Fitting(deed, survey)
  expect found.is_in_doubt
    and found.rivals.any(it => is_at(it.apply(deed, survey).points[0], 4.0, 0.0))
  expect found.best.deed_corner == 0 and found.best.turn == 0
}

test "of many lines, it's the long ones that set the turn" {
  wavering = List.filled_by(13, i => (if i % 2 == 0 { 271 } else { 269 }, 10))
  deed = outline_of([(0, 150), (90, 130), (180, 150)][..] + wavering)
  expect Fitting(deed, rectangle(130, 150)).best.turn == 0
}

// Only the west line has the deed's direction, and only its north end is where the deed has it.
test "a line can be held by either end, whichever way it was walked" {
  skewed = described("N 140\nN 84°48'20\" E 110.45\nS 3°34'35\" W 160.31\nN 84°17'22\" W 100.50")
  (deed, survey) =
    (walked(rectangle(100, 150), each(false, true)), walked(skewed.outline, each(false, true)))
  best = Fitting(deed, survey).best
  expect best.turn == 0 and is_at(deed.points[best.deed_corner], 0.0, 150.0)
}

fn walked(outline: Outline, is_backward: Bool) -> Outline {
  if is_backward { Outline(outline.courses.reversed().map(it => it.reversed())) } else { outline }
}

test "inches don't turn a square on its side" {
  deed = described("N 100\nE 100.6\nS 100\nW 100.6")
  survey = described("N 100.6\nE 100\nS 100.6\nW 100")
  expect Fitting(deed.outline, survey.outline).best.turn == 0
}
