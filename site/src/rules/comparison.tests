import ./closure { land_of }
import ./helpers { described, holds_at }
import ./holds { nothing_held }
import ./sample_lots { narrow_lot, plain_lot, rough_rectangle, unclosed_lot }

fn compared(deed: Str, survey: Str, held: Holds = nothing_held) -> Comparison {
  Comparison(described(deed), described(survey), held)
}

test "a strip belongs to the description that takes it in, on the side away from the held corner" {
  strips = compared(narrow_lot, plain_lot, held: holds_at([3])).differences?.strips else []
  expect strips.map(strip => (strip.owner.name, strip.along)) == [("survey", [0])]
  expect compared(plain_lot, narrow_lot).differences?.strips.map(strip => strip.owner.name)
    == ["deed"]
}

test "an outline that's open or crosses itself is overlaid, but has no strips" {
  faulty = each(unclosed_lot, "N 100\nE 50\nS 50\nW 100\nS 50\nE 50")
  comparison = each(compared(faulty, plain_lot), compared(plain_lot, faulty))
  expect comparison.overlay is not none and comparison.differences is none
}

test "a refused passage leaves nothing to compare, though the calls before it close" {
  refused = "{narrow_lot}\nN.E. 20 feet"
  comparison = each(compared(refused, plain_lot), compared(plain_lot, refused))
  expect comparison.overlay is none and comparison.differences is none
}

test "any two listed pairs can be held, and the strips then account for the lots' areas" (
  errors: [i8; 8],
) {
  (deed, survey) =
    ("S 80 W 100\nS 10 E 150\nN 80 E 100\nN 10 W 150", rough_rectangle(100.0, errors, 3.0))
  pairs = compared(deed, survey).overlay?.corners else []
  expect pairs.size == 4
  for i, first in pairs {
    for second in pairs[..i] {
      comparison = compared(deed, survey, held: Holds.of(first).holding(second))
      laid = comparison.overlay else panic("both can be read")
      expect laid.held.pairs == [second, first] and laid.corners == pairs
      expect (laid.apart(first) - laid.apart(second)).abs() < 1e-6

      found = comparison.differences else panic("both close")
      extra = found.area_only_in(:survey) - found.area_only_in(:deed)
      expected = land_of(laid.survey).area() - 15_000.0
      expect (extra - expected).abs() <= found.hairline_area + 0.01
    }
  }
}

test "two held corners allow another turn only if a gap is over a foot" {
  (third_call, turns) = each(("1000", 1), ("999", 1), ("998.99", 2))
  (gapped, sound) = ("N 1000\nE 100\nS {third_call}\nW 100", "N 1000\nE 100\nS 1000\nW 100")
  (deed, survey) = each((gapped, sound), (sound, gapped))
  laid = compared(deed, survey, held: holds_at([0, 3])).overlay else panic("both can be read")
  expect Set.of(laid.positions.map(it => it.outline.courses)).size == turns
}

// The deed's gap of 2 feet runs north and south, as its west line does.
test "a position is only put down to a wide gap if that gap turns the deed" {
  (corners, turned) = each(([0, 1], 0), ([0, 3], 2))
  (deed, survey) = ("N 1000\nE 100\nS 998\nW 100", "N 1000\nE 100\nS 1000\nW 100")
  laid = compared(deed, survey, held: holds_at(corners)).overlay else panic("both can be read")
  expect laid.positions.count(it => it.cause == :gap_between) == turned
  expect laid.positions.count(it => it.cause == :moved_corner) == 4 - turned
}
