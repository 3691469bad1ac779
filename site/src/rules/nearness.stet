// Proves that `nearest_to` and `bridge_to` find the shortest way, however their arithmetic
// rounds. Nothing here is run.
import ./point { Point, Segment }

// Rounding grows with the figures, so the proofs stop at 10,000 feet from the survey's first
// corner.
pub spec fn is_in_range(point: Point) -> Bool { point.x.abs() <= 1e4 and point.y.abs() <= 1e4 }

pub spec fn ends_in_range(segment: Segment) -> Bool {
  is_in_range(segment.from) and is_in_range(segment.to)
}

// Each end of either segment is at least this many feet from the whole of the other.
pub spec fn are_apart(feet: F64, one: Segment, other: Segment) -> Bool {
  opaque
  is_at_least(feet, one.from, other)
    and is_at_least(feet, one.to, other)
    and is_at_least(feet, other.from, one)
    and is_at_least(feet, other.to, one)
}

// No point of the segment is nearer to `point` than this many feet, give or take a hundredth.
spec fn is_at_least(feet: F64, point: Point, segment: Segment) -> Bool {
  opaque
  every share: F64 {
    if 0.0 <= share <= 1.0 { feet <= part_way(segment, share).distance_to(point) + 0.01 }
  }
}

// Unless the two segments cross, the bridge runs from a point of one to a point of the other.
pub spec fn joins(bridge: Segment, one: Segment, other: Segment) -> Bool {
  one.crossing(other) is not none or (is_on(bridge.from, one) and is_on(bridge.to, other))
}

spec fn is_on(point: Point, segment: Segment) -> Bool {
  opaque
  identical(point, segment.from) or identical(point, segment.to) or any share: F64 {
    0.0 <= share <= 1.0 and identical(point, part_way(segment, share))
  }
}

spec fn best_share(segment: Segment, point: Point) -> F64 {
  along = segment.to - segment.from
  if squared(along) == 0.0 { return 0.0 }
  ((point - segment.from).dot(along) / squared(along)).clamp(0.0, 1.0)
}

spec fn part_way(segment: Segment, share: F64) -> Point {
  segment.from + (segment.to - segment.from) * share
}

spec fn squared(step: Point) -> F64 { step.dot(step) }

// `feet` may be a shade over the bridge's length, as a distance is after it has been rounded.
pub spec fn is_shortest(feet: F64, one: Segment, other: Segment) -> Bool {
  length = one.bridge_to(other).length()
  0.0 <= length <= 1e5
    and joins(one.bridge_to(other), one, other)
    and (one.crossing(other) is none or length == 0.0)
    and (not feet - 1e-4 <= length or are_apart(feet, one, other))
}

pub proof fn bridge_is_shortest(feet: F64, one: Segment, other: Segment) {
  require ends_in_range(one), ends_in_range(other)

  claim is_shortest(feet, one, other)

  spec length = one.bridge_to(other).length()
  none_is_nearer(feet, other, one.from)
  none_is_nearer(feet, other, one.to)
  none_is_nearer(feet, one, other.from)
  none_is_nearer(feet, one, other.to)
  if one.crossing(other) is some(point) {
    crossing_is_near(one, other)
    prove length == 0.0
  } else {
    prove length <= one.from.distance_to(other.nearest_to(one.from))
    prove length <= one.to.distance_to(other.nearest_to(one.to))
    prove length <= one.nearest_to(other.from).distance_to(other.from)
    prove length <= one.nearest_to(other.to).distance_to(other.to)
  }
}

proof fn crossing_is_near(one: Segment, other: Segment) {
  require ends_in_range(one)

  claim if one.crossing(other) is some(point) { point.distance_to(point) == 0.0 }
}

proof fn stays_near(segment: Segment, share: F64) {
  require ends_in_range(segment), 0.0 <= share <= 1.0

  spec point = part_way(segment, share)
  claim point.x.abs() <= 3.1e4 and point.y.abs() <= 3.1e4
  claim point.distance_to(point) == 0.0
}

// A length is worked out from either end, and the two ways may round differently.
proof fn none_is_nearer(feet: F64, segment: Segment, point: Point) {
  require ends_in_range(segment), is_in_range(point)

  spec there = point.distance_to(segment.nearest_to(point))
  spec back = segment.nearest_to(point).distance_to(point)
  claim is_on(segment.nearest_to(point), segment)
    and is_on(segment.from, segment)
    and is_on(segment.to, segment)
  claim 0.0 <= there <= 1e5 and 0.0 <= back <= 1e5
  claim if feet - 1e-4 <= there or feet - 1e-4 <= back { is_at_least(feet, point, segment) }

  prove every share: F64 {
    if 0.0 <= share <= 1.0 and (feet - 1e-4 <= there or feet - 1e-4 <= back) {
      feet <= part_way(segment, share).distance_to(point) + 0.01
    }
  } by {
    is_no_nearer(segment, point, share)
    slack_adds_up(feet, there, part_way(segment, share).distance_to(point))
  }
}

proof fn slack_adds_up(feet: F64, least: F64, other: F64) {
  require 0.0 <= least <= 1e5, 0.0 <= other <= 1e5, least <= other + 0.009

  claim if feet - 1e-4 <= least { feet <= other + 0.01 }
}

// It compares squared distances. Those may be out by 0.00007, whose root is under 0.009 feet.
proof fn is_no_nearer(segment: Segment, point: Point, share: F64) {
  require ends_in_range(segment), is_in_range(point), 0.0 <= share <= 1.0

  spec nearest = segment.nearest_to(point)
  spec other = part_way(segment, share).distance_to(point)
  claim 0.0 <= best_share(segment, point) <= 1.0 and 0.0 <= other <= 1e5
  claim 0.0 <= nearest.distance_to(point) <= 1e5 and 0.0 <= point.distance_to(nearest) <= 1e5
  claim nearest.distance_to(point) <= other + 0.009 and point.distance_to(nearest) <= other + 0.009

  spec along = segment.to - segment.from
  spec offset = point - segment.from
  spec best = best_share(segment, point)
  if squared(along) >= 1e-40 {
    slopes_up_from_best(offset.dot(along), squared(along), share)
  } else {
    // The segment is all but a point, so any share will do.
    prove along.x.abs() <= 1e-19 and along.y.abs() <= 1e-19
    prove offset.dot(along).abs() <= 1e-14
    prove 0.0 <= best <= 1.0
    prove (share - best) * (best * squared(along) - offset.dot(along)) >= -2e-6
  }

  stays_near(segment, best)
  stays_near(segment, share)
  rises_with_slope(offset, along, best, share)
  regrouping_changes_little(segment, point, best)
  regrouping_changes_little(segment, point, share)
  spec least = squared(offset - along * best)
  spec most = squared(offset - along * share)
  prove (squared(point - nearest) - least).abs() <= 1e-5 by { cases squared(along) == 0.0 }
  prove (squared(nearest - point) - least).abs() <= 1e-5 by { cases squared(along) == 0.0 }
  roots_keep_order(squared(point - nearest), least, most, squared(point - part_way(segment, share)))
  roots_keep_order(squared(nearest - point), least, most, squared(point - part_way(segment, share)))
}

// The squared distance is a parabola in the share. At `best`, it slopes up toward any other share.
proof fn slopes_up_from_best(reach: F64, span: F64, share: F64) {
  require reach.abs() <= 1e9, 1e-40 <= span <= 1e9, 0.0 <= share <= 1.0

  spec best = (reach / span).clamp(0.0, 1.0)
  claim (share - best) * (best * span - reach) >= -2e-6
}

// A parabola never dips below its tangent.
proof fn rises_with_slope(offset: Point, along: Point, best: F64, share: F64) {
  require offset.x.abs() <= 2e4, offset.y.abs() <= 2e4, along.x.abs() <= 2e4, along.y.abs() <= 2e4
  require 0.0 <= share <= 1.0, 0.0 <= best <= 1.0
  require (share - best) * (best * squared(along) - offset.dot(along)) >= -2e-6

  claim squared(offset - along * best) <= squared(offset - along * share) + 4e-5

  spec slope = (share - best) * (best * squared(along) - offset.dot(along))
  spec curve = (share - best) * (share - best) * squared(along)
  spec rise = squared(offset - along * share) - squared(offset - along * best)
  prove curve >= 0.0

  // This is the parabola's own equation, apart from rounding.
  prove (rise - curve - 2.0 * slope).abs() <= 3e-5
}

proof fn regrouping_changes_little(segment: Segment, point: Point, share: F64) {
  require ends_in_range(segment), is_in_range(point), 0.0 <= share <= 1.0

  spec regrouped = (point - segment.from) - (segment.to - segment.from) * share
  claim (squared(point - part_way(segment, share)) - squared(regrouped)).abs() <= 1e-5
  claim (squared(part_way(segment, share) - point) - squared(regrouped)).abs() <= 1e-5
}

proof fn roots_keep_order(found: F64, least: F64, most: F64, other: F64) {
  require 0.0 <= found <= 4e9, 0.0 <= least <= 4e9, 0.0 <= most <= 4e9, 0.0 <= other <= 4e9
  require (found - least).abs() <= 1e-5, least <= most + 4e-5, (other - most).abs() <= 1e-5

  claim found.sqrt() <= other.sqrt() + 0.009
  claim 0.0 <= found.sqrt() <= 1e5 and 0.0 <= other.sqrt() <= 1e5
}
