// Checks the decision on held corners against a model, which lays the deed by its own geometry.
import random { Rng }
import ./building { Building }
import ./distances { all_round }
import ./helpers { described, holds_at, zoned }
import ./outline { Outline }
import ./point { Point }
import ./review { Review }
import ./ring { Ring }

// A parallelogram's calls, clockwise from its southwest corner. Its sides lean `lean` degrees east.
fn calls_of(lengths: [Int], lean: Int) -> Text {
  "N {lean} E {lengths[0]}\nE {lengths[1]}\nS {lean} W {lengths[2]}\nW {lengths[3]}"
}

// The deed's land with its corner `on` exactly on the survey's, and `toward` in line with its own.
fn laid(deed: Outline, survey: Outline, on: Int, toward: Int) -> Ring {
  (from, to) = (deed.points[toward] - deed.points[on], survey.points[toward] - survey.points[on])
  (ahead, wanted) = (from / from.length(), to / to.length())
  Ring(deed.corners().map(corner => {
    step = corner - deed.points[on]
    left = Point { x: -wanted.y, y: wanted.x }
    survey.points[on] + wanted * ahead.dot(step) + left * ahead.cross(step)
  }))
}

// How far inside all of these lands a house is, in feet. They're convex, so its corners decide.
fn room_for(house: Building, survey: Outline, lands: [Ring]) -> F64 {
  var least = F64.infinity()
  for corner in house.footprint(survey) else panic("the survey has four lines") {
    for land in lands {
      least = min(least, if land.contains(corner) { land.distance_to(corner) } else { 0.0 })
    }
  }

  least
}

fn any_two_corners(edit rng: Rng) -> (Int, Int) {
  one = rng.below(4)
  (one, (one + rng.between(1, 3)) % 4)
}

test "two held corners clear a house just if it has room with the deed laid on either" (seed: u32) {
  var rng = random.new(seed)
  (depth, width) = (rng.between(180, 220), rng.between(120, 140))
  (deeper, wider) = (depth + rng.between(-4, 4), width + rng.between(-4, 4))
  (one, other) = any_two_corners(edit rng)
  zoning = zoned(
    calls_of([deeper, wider, deeper, wider], rng.below(2)),
    calls_of([depth, width, depth, width], rng.below(2)),
    "",
    held: holds_at([one, other]),
    required: all_round(10.00),
  )

  (deed, survey) = (zoning.comparison.deed.outline, zoning.survey.outline)
  lands = [Ring(survey.corners()), laid(deed, survey, one, other), laid(deed, survey, other, one)]
  line = rng.below(4)
  for step in 0..30 {
    house = Building { width: 40.0, depth: 30.0, line, along: 40.0, inward: 8.1 + F64(step) / 2.0 }
    is_cleared = Review.of(house.confirmed_on(survey), zoning)?.verdict == :clear

    // The turn is rounded to a second of arc, which moves no corner by 0.002 feet.
    room = room_for(house, survey, lands)
    expect if is_cleared { room > 9.998 } else { room < 10.002 }
  }
}

// A long lot as it really is, and as it was written. One call may be 2 feet out, which still
// closes.
data Telling { truth: Outline, written: Text }

fn any_telling(edit rng: Rng, lean: Int) -> Telling {
  (depth, width) = (rng.between(997, 1003), rng.between(197, 203))
  var lengths = [depth, width, depth, width]
  truth = described(calls_of(lengths, lean)).outline
  lengths[rng.below(4)] += 2 * rng.between(-1, 1)
  Telling { truth, written: calls_of(lengths, lean) }
}

// A house by each end of the lot, and by both ends of each side. Each is only just cleared.
fn just_cleared(deed: Telling, survey: Telling, held: [Int]) -> List<Building> {
  zoning = zoned(deed.written, survey.written, "", held: holds_at(held), required: all_round(10.00))
  [(1, 80.0), (3, 80.0), (0, 60.0), (0, 900.0), (2, 60.0), (2, 900.0)].map(((line, along)) => {
    var house = Building { width: 40.0, depth: 30.0, line, along, inward: 10.0 }
    while Review.of(house.confirmed_on(zoning.survey.outline), zoning)?.verdict != :clear {
      house.inward += 1.0
      expect house.inward <= 70.0
    }

    house
  })
}

test "a house that one held corner clears has room on the true lot, wherever its gaps are" (
  seed: u32,
) {
  var rng = random.new(seed)
  (deed, survey, on) = (any_telling(edit rng, 0), any_telling(edit rng, 0), rng.below(4))
  slide = survey.truth.points[on] - deed.truth.points[on]
  lands = [Ring(survey.truth.corners()), Ring(deed.truth.corners().map(corner => corner + slide))]
  for house in just_cleared(deed, survey, [on]) {
    expect room_for(house, survey.truth, lands) > 9.998
  }
}

test "a house that two held corners clear has room on the true lot, wherever its gaps are" (
  seed: u32,
) {
  var rng = random.new(seed)
  (deed, survey) = (any_telling(edit rng, rng.below(2)), any_telling(edit rng, rng.below(2)))
  (one, other) = any_two_corners(edit rng)
  lands = [
    Ring(survey.truth.corners()),
    laid(deed.truth, survey.truth, one, other),
    laid(deed.truth, survey.truth, other, one),
  ]

  // The turn is rounded to a second of arc, which moves no corner by 0.003 feet.
  for house in just_cleared(deed, survey, [one, other]) {
    expect room_for(house, survey.truth, lands) > 9.997
  }
}
