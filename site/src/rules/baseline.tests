import random { Rng }
import ./course { Course, degree, foot, full_turn, half_turn }
import ./helpers { is_at, outline_of, rectangle }

fn baseline_at(first: Int, second: Int) -> Baseline {
  Baseline {
    first: CornerPair { deed: first, survey: first },
    second: CornerPair { deed: second, survey: second },
  }
}

fn laid(baseline: Baseline, deed: Outline, survey: Outline) -> Outline {
  baseline.lay(deed, survey, baseline.turn(deed, survey))
}

test "the turn is that of the line between the pins, whether it's a side or crosses the lot" {
  (deed, survey) = (rectangle(120, 120), outline_of([(2, 120), (90, 120), (182, 120), (270, 120)]))
  expect [(0, 1), (0, 2), (0, 3), (3, 1)].map(((i, j)) => baseline_at(i, j).turn(deed, survey))
    == [2 * degree, degree, 0, degree]
  expect baseline_at(0, 1).turn(survey, deed) == -2 * degree
}

test "pins that are 4 feet farther apart in the survey are each 2 feet off" {
  deed = laid(baseline_at(0, 3), rectangle(96, 150), rectangle(100, 150))
  expect is_at(deed.points[0], 2.0, 0.0) and is_at(deed.points[3], 98.0, 0.0)
}

test "a deed that differs only in its north is turned back exactly" {
  turn: Turn = each(-half_turn, -1, 0, 1, 12_345, half_turn - 1)
  deed = rectangle(100, 150)
  survey = Outline(deed.courses.map(course => course.turned(turn)))
  expect baseline_at(0, each(1..4)).turn(deed, survey) == turn
}

fn any_outline(edit rng: Rng) -> Outline {
  var courses = List<Course>()
  for _ in 0..6 {
    courses.push(Course { azimuth: rng.below(full_turn), length: rng.between(foot, 200 * foot) })
  }

  Outline(courses)
}

// Half a second of arc is under 0.002 feet at these lengths.
test "whatever the outlines, the deed's pins lie along the survey's, and are equally far off" (
  seed: u32,
) {
  var rng = random.new(seed)
  (deed, survey) = (any_outline(edit rng), any_outline(edit rng))
  first = CornerPair { deed: rng.below(3), survey: rng.between(3, 5) }
  second = CornerPair { deed: rng.between(3, 5), survey: rng.below(3) }
  (from, to) = (survey.points[first.survey], survey.points[second.survey])
  spare = from.distance_to(to) - deed.points[first.deed].distance_to(deed.points[second.deed])
  step = (to - from) / from.distance_to(to) * (spare / 2.0)

  for baseline in [Baseline { first, second }, Baseline { first: second, second: first }] {
    points = laid(baseline, deed, survey).points
    expect points[first.deed].distance_to(from + step) < 0.002
    expect points[second.deed].distance_to(to - step) < 0.002
  }
}

// The third call is 2 feet short, which tilts the 100 foot line between the pins by 1°08'45".
test "a gap between the pins is taken up there, whichever outline has it and whichever pin is first" {
  (gapped, sound) =
    (outline_of([(0, 1000), (90, 100), (180, 998), (270, 100)]), rectangle(100, 1000))
  baseline = each(baseline_at(0, 3), baseline_at(3, 0))
  expect baseline.turn(gapped, sound) == 4125 and baseline.turn(sound, gapped) == -4125
  expect baseline.turn(gapped, sound, WideGaps { deed: 200 }) == 0
  expect baseline.turn(sound, gapped, WideGaps { survey: 200 }) == 0
  expect baseline.turn(gapped, gapped, WideGaps { deed: 200 }) == -4125
  expect baseline.turn(gapped, gapped, WideGaps { deed: 200, survey: 200 }) == 0
}
