import random { Rng }
import ./building { Building }
import ./distances { Distances, Feet, RequiredFeet, all_round }
import ./helpers { zoned }
import ./review { Review }
import ./ring { Ring }
import ./sample_lots { calls_round, plain_lot, unclosed_lot }

// How far inside the ground a point is, in feet. It's negative if the point is off it.
fn depth_of(point: Point, ground: Ground) -> F64 {
  var least = F64.infinity()
  for enclosure in ground.enclosures() {
    side = if Ring(enclosure.land).contains(point) { 1.0 } else { -1.0 }
    for margin in enclosure.margins {
      least = min(least, side * margin.line.distance_to(point) - F64(margin.hundredths) / 100.0)
    }
  }

  least
}

fn depth_at(zoning: Zoning, x: F64, y: F64) -> F64 {
  depth_of(Point { x, y }, ground_of(zoning) else panic("both close")).round_to(2)
}

test "there's no ground unless both outlines close" {
  faulty = each(unclosed_lot, "N 100\nE 50\nS 50\nW 100\nS 50\nE 50")
  expect ground_of(
    each(
      zoned(faulty, plain_lot, "srsf"),
      zoned(plain_lot, faulty, "srsf", required: all_round(10.00)),
    )
  ) is none
}

// The corner that juts in is at (60, 110), where a rear line meets a side.
test "the ground is rounded about a corner that juts into the lot" {
  notched = "N 150\nE 60\nS 40\nE 40\nS 110\nW 100"
  zoning = zoned(notched, notched, "srsrsf")
  for (x, y) in [(60.0, 80.0), (42.0, 86.0), (36.0, 92.0), (30.0, 110.0)] {
    expect depth_at(zoning, x, y) == 0.0
  }
}

// An L whose arms are 60 to 120 feet wide.
fn any_corners(edit rng: Rng) -> List<Point> {
  [west, south, north, east] = List.filled_by(4, _ => F64(rng.between(60, 120))) else {
    panic("there are four")
  }

  (top, right) = (south + north, west + east)
  [(0.0, 0.0), (0.0, top), (west, top), (west, south), (right, south), (right, 0.0)].map(
    ((x, y)) => Point { x, y }
  )
}

// The deed may have two sides moved, which gives it rivals, or a corner cut off, which has no
// partner. It may begin at any corner.
fn any_deed(edit rng: Rng, survey: [Point]) -> Text {
  var corners = survey.map(it => it)
  for first in [2, 4] {
    shift = F64(rng.between(-6, 6))
    for i in first..first + 2 { corners[i].x += shift }
  }

  if rng.chance(0.3) {
    corners.insert(2, corners[1] + Point { x: 20.0 })
    corners[1].y -= 20.0
  }

  start = rng.below(corners.size)
  calls_round(corners[start..] + corners[..start])
}

fn any_feet(edit rng: Rng) -> RequiredFeet { Feet.units(rng.between(1, 2500)) }

// Points along its walls, at most half a foot apart. The ground has no holes, so the walls decide.
fn points_round(corners: [Point]) -> List<Point> {
  Ring(corners).edges.flat_map(wall => {
    List.filled_by(40, i => wall.from + (wall.to - wall.from) * (F64(i) / 40.0))
  })
}

test "a building is cleared just if all of it stands on the ground" {
  set_time_limit(120s)
  var rng = random.new(each(0..40)), seen = Set<Bool>()
  corners = any_corners(edit rng)
  kinds = "f" + List.filled_by(5, _ => ["f", "s", "r"][rng.below(3)]).join("")
  required = Distances {
    front: any_feet(edit rng),
    side: any_feet(edit rng),
    rear: any_feet(edit rng),
  }

  zoning = zoned(any_deed(edit rng, corners), calls_round(corners), kinds, required: required)
  ground = ground_of(zoning) else panic("both close")

  for _ in 0..40 {
    building = Building {
      width: F64(rng.between(2, 20)),
      depth: F64(rng.between(2, 20)),
      line: rng.below(6),
      along: F64(rng.between(0, 90)),
      inward: F64(rng.between(0, 45)),
      skew: F64(15 * rng.between(-3, 3)),
    }.confirmed_on(zoning.survey.outline)

    var least = F64.infinity()
    walls = points_round(building.footprint(zoning.survey.outline) else panic("it has six lines"))
    for point in walls { least = min(least, depth_of(point, ground)) }

    // Between two of those points, a wall can be a quarter of a foot deeper into a round margin.
    is_cleared = Review.of(building, zoning)?.verdict == :clear
    expect if is_cleared { least > -1e-5 } else { least < 0.25 }
    seen.add(is_cleared)
  }

  expect seen.size == 2
}
