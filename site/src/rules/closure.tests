import random
import ./helpers { outline_of, rectangle }
import ./point { Point }

test "the standard decides how large a gap may be" {
  one_foot_short = outline_of([(0, 150), (90, 101), (180, 150), (270, 100)])
  expect closure_of(one_foot_short, 500) == :closed
  expect closure_of(one_foot_short, 502) == :open
}

test "an outline that crosses itself or doubles back encloses no land" {
  bow_tie = outline_of([(0, 100), (90, 50), (180, 50), (270, 100), (180, 50), (90, 50)])
  expect closure_of(bow_tie, 1000) == :tangled
  expect closure_of(outline_of([(0, 100), (180, 40), (180, 60)]), 1000) == :tangled
  expect closure_of(outline_of([(0, 100), (180, 100)]), 1000) == :open
  expect closure_of(outline_of([]), 1000) == :open
}

test "a last line that overshoots the beginning a little isn't a tangle" {
  expect closure_of(outline_of([(0, 1500), (90, 1000), (180, 1499), (270, 1001)]), 1000) == :closed
}

test "the land of an L-shaped lot leaves out its notch" {
  land = land_of(outline_of([(0, 100), (90, 40), (180, 70), (90, 60), (180, 30), (270, 100)]))
  expect land.area().is_near(5800.0, 1e-6) and land.is_clockwise()
  expect land.contains(Point { x: 20.0, y: 90.0 }) and land.contains(Point { x: 40.0, y: 10.0 })
  expect not land.contains(Point { x: 70.0, y: 60.0 })
  expect not land.contains(Point { x: 20.0, y: -1.0 })
  expect land_of(rectangle(100, 150)).distance_to(Point { x: 103.0, y: 154.0 }).is_near(5.0, 1e-9)
}

// Walks a foot at a time, with none of the real code's geometry.
fn steps_on_itself(legs: [(Int, Int)]) -> Bool {
  var trodden = Set<(Int, Int)>(), x = 0, y = 0
  for (degrees, feet) in legs {
    (east, north) = [(0, 1), (1, 0), (0, -1), (-1, 0)][degrees / 90]
    for _ in 0..feet {
      (x, y) = (x + east, y + north)
      if not trodden.add((x, y)) { return true }
    }
  }

  false
}

test "an outline is tangled just if a walk round it passes some spot twice" (seed: u32) {
  var rng = random.new(seed), legs = List<(Int, Int)>(), x = 0, y = 0
  for i in 0..rng.between(2, 6) {
    feet = rng.between(1, 4) * (if rng.chance(0.5) { 1 } else { -1 })
    if i % 2 == 0 { y += feet } else { x += feet }
    legs.push((i % 2 * 90 + (if feet > 0 { 0 } else { 180 }), feet.abs()))
  }

  if y != 0 {
    legs.push((if y > 0 { 180 } else { 0 }, y.abs()))
  }

  if x != 0 {
    legs.push((if x > 0 { 270 } else { 90 }, x.abs()))
  }

  expect closure_of(outline_of(legs), 1000)
    == if steps_on_itself(legs) { Closure.tangled } else { :closed }
}

test "a line can cross the one that's next but one" {
  bow_tie = outline_of([(0, 1000), (135, 1414), (0, 1000), (225, 1414)])
  expect closure_of(bow_tie, 1000) == :tangled
}
