import ./helpers { described, holds_at }
import ./holds { nothing_held }

const narrow = "N 150\nE 96\nS 150\nW 96"
const wide = "N 150\nE 100\nS 150\nW 100"

fn compared(deed: Str, survey: Str, held: Holds = nothing_held) -> Comparison {
  Comparison(described(deed), described(survey), held)
}

test "a strip belongs to the description that takes it in, on the side away from the held corner" {
  strips = compared(narrow, wide, held: holds_at([3])).differences?.strips else []
  expect strips.map(strip => (strip.owner.name, strip.along)) == [("survey", [0])]
  expect compared(wide, narrow).differences?.strips.map(strip => strip.owner.name) == ["deed"]
}

test "an outline that's open or crosses itself is overlaid, but has no strips" {
  faulty = each("N 150\nE 100\nS 143\nW 100", "N 100\nE 50\nS 50\nW 100\nS 50\nE 50")
  comparison = each(compared(faulty, wide), compared(wide, faulty))
  expect comparison.overlay is not none and comparison.differences is none
}

test "a refused passage leaves nothing to compare, though the calls before it close" {
  refused = "{narrow}\nN.E. 20 feet"
  comparison = each(compared(refused, wide), compared(wide, refused))
  expect comparison.overlay is none and comparison.differences is none
}
