import random { Rng }
import test_tabs { css, open_tab }
import ./page_helpers { open_with_calls, open_with_house }
import ./rules/sample_lots { plain_lot }

with test_tabs

// Makes up some calls, and works out their gap with none of the page's own geometry.
fn any_calls(edit rng: Rng) -> (Text, F64) {
  var calls = List<Text>(), north = 0.0, east = 0.0
  for _ in 0..rng.between(1, 7) {
    (degrees, feet) = (15 * rng.between(0, 6), rng.between(1, 300))
    (first, up) = if rng.chance(0.5) { ("N", 1.0) } else { ("S", -1.0) }
    (last, right) = if rng.chance(0.5) { ("E", 1.0) } else { ("W", -1.0) }
    calls.push("{first} {degrees} {last} {feet} ft")
    north += up * F64(feet) * F64(degrees).to_radians().cos()
    east += right * F64(feet) * F64(degrees).to_radians().sin()
  }

  (calls.join("\n"), (north * north + east * east).sqrt())
}

// One tab serves for all the deeds, since opening a tab takes longer than all the rest.
test "whatever its calls, a deed's gap is on the plan, and no building is cleared" {
  set_time_limit(120s)
  tab = open_with_house(plain_lot, plain_lot)
  expect tab.count(css(".verdict.is-clear")) == 1

  var rng = random.new(1)
  for _ in 0..60 {
    (calls, gap) = any_calls(edit rng)
    tab.type("Deed calls", calls)
    expect tab.texts(css(".gap.failing text")) == ["Deed gap {gap.to_fixed(2).with_commas()} ft"]
    expect tab.count(css(".verdict.is-clear, .strip")) == 0
  }
}

test "a deed can be typed a letter at a time" {
  tab = open_with_calls("", plain_lot)
  text = "N 5 30 W 150.5;E 100;S 150;W 86 ft"
  for end in 1..text.size + 1 { tab.type("Deed calls", text[..end]) }
  expect tab.has_text(css(".deed .closure"), "Closes with a gap of 0.47 ft")
}

test "the longest lines and the shortest can be drawn together" {
  tab = open_with_calls(
    "N 1000000\nE 1000000\nS 1000000\nW 1000000",
    "N .001\nE .001\nS .001\nW .001",
  )
  tab.click("Confirm its place")
  expect tab.count(css(".outline")) == 2 and tab.count(css(".verdict.is-clear")) == 0
}

test "two tabs keep each other's changes" {
  (first, second) = (open_tab("/"), open_tab("/"))
  first.click("Accept deed explanation 1")
  second.type("Lot or applicant", "Ruiz")
  expect first.value("Lot or applicant") == "Ruiz" and second.count(css(".accepted")) == 1
}

test "clicking and typing at random breaks nothing" {
  set_time_limit(120s)
  open_tab("/").run_random_steps(80)
}
