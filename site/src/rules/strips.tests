import ./course { Turn, degree }
import ./helpers { outline_of, rectangle }

fn summary(deed: Outline, survey: Outline) -> List<Text> {
  differences(deed, survey).strips.map(strip => {
    along = strip.along.map(line => "{line}").join(",")
    "{strip.owner.name} {strip.area.to_fixed(0)} by {strip.width.to_fixed(1)} along {along}"
  })
}

fn moved(outline: Outline, x: F64, y: F64) -> Outline { outline.aligned(0, 0, Point { x, y }) }

test "the same lot has no strips, and a wider one has one, whichever way it faces" {
  turn = each(0, 1, 17 * degree, 90 * degree, -135 * degree)
  (narrow, wide) = (rectangle(100, 150), rectangle(104, 150))
  (deed, survey) = (narrow.aligned(turn, 0, Point {}), wide.aligned(turn, 0, Point {}))
  expect summary(deed, deed) == []
  expect summary(deed, survey) == ["survey 600 by 4.0 along 2"]
  expect summary(survey, deed) == ["deed 600 by 4.0 along 2"]
}

test "a lot that has shifted loses one strip and gains another" {
  expect summary(rectangle(100, 150), moved(rectangle(101, 150), 2.0, 0.0))
    == ["survey 450 by 3.0 along 2", "deed 300 by 2.0 along 0"]
}

test "a strip can run all the way round" {
  expect summary(moved(rectangle(94, 142), 3.0, 4.0), rectangle(100, 150))
    == ["survey 1652 by 5.0 along 0,1,2,3"]
}

test "a hairline isn't listed, but its area is kept" {
  found = differences(rectangle(100, 150), moved(rectangle(100, 150), 0.05, 0.0))
  expect found.strips.is_empty() and found.hairline_area.is_near(15.0, 1e-6)

  wider = differences(rectangle(100, 150), moved(rectangle(100, 150), 0.11, 0.0))
  expect wider.strips.size == 2 and wider.hairline_area == 0.0
}

// The lot is 300 feet square, and the rectangle is added to its north side or cut out of it.
test "a rectangle of land is as wide as its shorter side, wherever it lies" (
  across: u8,
  deep: u8,
  turn: Turn,
) {
  (width, depth) = (Int(across) % 200 + 1, Int(deep) + 1)
  (out, back) = each((0, 180), (180, 0))
  side = [(90, 50), (out, depth), (90, width), (back, depth), (90, 250 - width)]
  changed = outline_of([(0, 300)][..] + side + [(180, 300), (270, 300)]).aligned(turn, 0, Point {})
  plain = rectangle(300, 300).aligned(turn, 0, Point {})
  found = if each(true, false) { differences(plain, changed) } else { differences(changed, plain) }
  expect found.strips.size == 1 and found.strips[0].width.is_near(F64(min(width, depth)), 0.005)
}

// Any list of turns and lengths, closed by whatever gap is left.
fn scribble(legs: [(u8, u8)]) -> Outline {
  outline_of(legs.map(((turn, feet)) => (Int(turn) % 24 * 15, Int(feet) + 1)))
}

test "a point is in a piece exactly when it's in one lot and not in the other" (
  deed_legs: List<(u8, u8)>,
  survey_legs: List<(u8, u8)>,
) {
  (deed, survey) = (land_of(scribble(deed_legs)), land_of(scribble(survey_legs)))
  pieces = unshared_land(deed, survey).map(piece => (piece.owner, Ring(piece.corners())))
  for i in 0..100 {
    point = Point { x: F64(i % 10) * 31.37 - 140.123, y: F64(i / 10) * 29.71 - 130.456 }
    if min(deed.distance_to(point), survey.distance_to(point)) < 0.001 { continue }
    expected: List<Source> = match (deed.contains(point), survey.contains(point)) {
      (true, false) => [:deed]
      (false, true) => [:survey]
      else => []
    }

    expect pieces.filter(((_, ring)) => ring.contains(point)).map(((owner, _)) => owner) == expected
  }
}

test "the strips account for the difference in area" (turn: i16, x: i8, y: i8) {
  survey = outline_of([(0, 100), (90, 40), (180, 70), (90, 85), (180, 30), (270, 125)])
  deed = rectangle(90, 80).aligned(turn, 0, Point { x: F64(x), y: F64(y) })
  found = differences(deed, survey)
  gained = found.area_only_in(:survey) - found.area_only_in(:deed)
  expect gained.is_near(6550.0 - 7200.0, found.hairline_area + 0.001)

  // Hairlines can't cover more than a band of their width along both boundaries.
  expect found.hairline_area <= hairline * (deed.perimeter() + survey.perimeter())
}
