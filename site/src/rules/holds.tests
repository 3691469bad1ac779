const a = CornerPair { deed: 0, survey: 2 }
const b = CornerPair { deed: 1, survey: 3 }
const c = CornerPair { deed: 2, survey: 0 }

test "two are held in the deed's order, and a third isn't" {
  (first, second) = each((a, c), (c, a))
  held = nothing_held.holding(first).holding(second)
  expect held.pairs == [a, c] and held.baseline() == Baseline { first: a, second: c }
  expect not held.can_hold(b) and held.holding(b) == held
}

test "a corner that's held twice, as from two tabs, is held once" {
  held = Holds.of(a).holding(a)
  expect held.pairs == [a] and held.baseline() is none
}

test "letting one go, or unpairing it, leaves the other" {
  held = Holds.of(a).holding(c)
  expect held.without(a) == Holds.of(c) and held.without(c) == Holds.of(a)
  expect held.among([b, c]) == Holds.of(c) and held.among([b]) == nothing_held
  expect held.without(b) == held and held.among([c, b, a]) == held
}
