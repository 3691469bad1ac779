// A building's place has to be confirmed on the survey's present calls.
import random
import test_tabs { BrowserTab, css, open_tab }
import ./page_helpers {
  banner, cleared, drawn, flagged, open_example, open_with_house, saved_by_earlier_page, set,
  too_close, undecided,
}
import ./rules/sample_lots { plain_lot }

with test_tabs

const split_lot = "N 70\nN 80\nE 100\nS 150\nW 100"

const five_feet_off: List<Text> = [
  too_close,
  "The building must be 10.00 ft from each line. It's 5.00 ft from the deed's nearest, "
    + "and 5.00 ft from the survey's nearest.",
]

const changed = "The survey has changed, so the building's place has to be checked."
const waiting: List<Text> = [undecided, "{changed} Confirm it under “Proposed building”."]

// The house is placed from the south line, and stands 5 feet from the west one.
fn open_with_close_house() -> BrowserTab {
  tab = open_with_house(plain_lot, plain_lot, from: "4–1", along: "65", inward: "15")
  set(tab, "Width, ft", "30")
  expect banner(tab) == five_feet_off
  tab
}

test "splitting a line of the survey doesn't clear a house that was too close" {
  tab = open_with_close_house()
  tab.type("Survey calls", split_lot)
  expect banner(tab) == waiting
  tab.reload()
  expect banner(tab) == waiting
  tab.type("From survey line", "5–1")
  expect banner(tab) == waiting
  expect drawn(tab, ".footprint polygon", first_line: 70.0)
    == [(35, 15), (5, 15), (5, 45), (35, 45)]

  tab.click("Confirm its place")
  expect banner(tab) == five_feet_off and not tab.is_visible("Confirm its place")
  expect tab.texts(css(".clearances td:last-child"))
    == ["Too close: 5.00 ft", "25.49 ft", "105.00 ft", "65.00 ft", "15.00 ft"]
}

test "the printout has no distances until the place is confirmed, and says why" {
  tab = open_with_close_house()
  tab.type("Survey calls", split_lot)
  tab.set_printing(true)
  expect banner(tab) == waiting and tab.texts(css(".building .alert")) == [changed]
  for part in [".verdict p", ".building .alert", ".footprint"] { expect tab.is_visible(css(part)) }
  expect tab.count(css(".clearances, .dimension")) == 0 and not tab.is_visible(css("button"))
}

test "putting the calls back brings the decision back" {
  tab = open_with_close_house()
  tab.type("Survey calls", "E 100\nS 150\nW 100\nN 150")
  expect banner(tab) == waiting
  tab.type("Survey calls", plain_lot)
  expect banner(tab) == five_feet_off
}

test "rewording the survey, or changing the deed, asks nothing" {
  tab = open_with_close_house()
  tab.type("Survey calls", plain_lot.replace("N 150", "thence due north 150.00 feet to a pin"))
  tab.type("Deed calls", split_lot)
  expect banner(tab) == five_feet_off and not tab.is_visible("Confirm its place")
}

test "a place can't be confirmed on a line that has gone" {
  tab = open_with_close_house()
  tab.type("Survey calls", "N 120\nE 50\nS 22°37'12\" W 130")
  expect banner(tab) == waiting and not tab.is_visible("Confirm its place")
  tab.type("From survey line", "3–1")
  expect tab.is_visible("Confirm its place")
}

test "a survey that has changed and can't be read is said to be both" {
  tab = open_with_close_house()
  tab.type("Survey calls", "N 150\nE\nS 150\nW 100")
  expect banner(tab)[1] == "{changed} Part of the survey can't be read."
}

test "a lot that an earlier page saved opens as confirmed, on its calls as they were corrected" {
  tab = open_tab("/")
  tab.store(:local, "lot", saved_by_earlier_page)
  tab.reload()
  expect banner(tab)[0] == cleared

  tab.click("Withdraw the survey's explanation")
  tab.reload()
  expect banner(tab) == waiting
  tab.click("Accept survey explanation 1")
  expect banner(tab)[0] == cleared
  tab.type("Survey calls", plain_lot)
  expect banner(tab)[0] == cleared
}

test "an example opens as confirmed, and a lot that Undo brings back is still in question" {
  tab = open_tab("/")
  tab.type("Survey calls", split_lot)
  expect banner(tab) == waiting
  open_example(tab, each("14 Orchard Lane", "Hartley farm", "7 Mill Street", "Quarry Road, lot 3"))
  expect banner(tab)[0] == flagged
  tab.click("Undo")
  expect banner(tab) == waiting
}

test "a survey that's changed in one tab is asked about in both, even in the middle of a drag" {
  (first, second) = (open_with_close_house(), open_tab("/"))
  first.hover(css(".footprint polygon"))
  first.pointer_down()
  first.point_at(css("#drawing"), 400.0, 360.0)
  second.type("Survey calls", split_lot)
  first.pointer_up()
  expect first.value("Along it, ft") != "65"
  expect banner(first) == waiting and banner(second) == waiting

  first.click("Confirm its place")
  expect banner(second)[0] != undecided
}

// Surveys that have the same name have the same calls.
const surveys = [
  ("plain", plain_lot),
  ("plain", "thence due north 150.00 feet to a pin; N 90° E 100; S 50 yards; W 100"),
  ("split", split_lot),
  ("reordered", "E 100\nS 150\nW 100\nN 150"),
  ("longer", "N 150.001\nE 100\nS 150\nW 100"),
  ("turned", "N 0°00'01\" E 150\nE 100\nS 150\nW 100"),
  ("miscopied", "N 150\nE 100\nS 105\nW 100"),
]

test "whatever is done, there's a decision just while the calls are those that were confirmed" {
  set_time_limit(120s)
  tab = open_with_house(plain_lot, plain_lot)
  var rng = random.new(each(1, 2, 3)), present = "plain", confirmed = "plain"
  for _ in 0..30 {
    match rng.below(10) {
      0 => tab.type("Deed calls", if rng.chance(0.5) { plain_lot } else { split_lot })
      1 => set(tab, "Along it, ft", "{rng.between(20, 60)}")
      2 => tab.type("From survey line", if rng.chance(0.5) { "1–2" } else { "2–3" })
      3 => tab.press_in(css(".movable"), "arrowup")
      4 => tab.reload()
      5 => {
        tab.click("Remove building")
        tab.click("Add a building")
        confirmed = present
      }
      6 => if present != confirmed {
        tab.click("Confirm its place")
        confirmed = present
      }
      else => {
        (name, calls) = surveys[rng.below(surveys.size)]
        tab.type("Survey calls", calls)
        present = name
      }
    }

    is_confirmed = present == confirmed
    expect (banner(tab)[0] != undecided) == is_confirmed
    expect (tab.count(css(".clearances, .dimension")) > 0) == is_confirmed
    expect tab.count(css(".footprint")) == 1
  }
}
