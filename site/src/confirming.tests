// A building's place has to be confirmed on the survey's present calls.
import random
import test_tabs { BrowserTab, css }
import ./page_helpers { open_with_house, plain_lot, set }

with test_tabs

const split_lot = "N 70\nN 80\nE 100\nS 150\nW 100"

const too_close = [
  "Too close under both descriptions",
  "The building must be 10.00 ft from each line. It's 5.00 ft from the deed's nearest, "
    + "and 5.00 ft from the survey's nearest.",
]

fn banner(tab: BrowserTab) -> List<Text> { tab.texts(css(".verdict h2, .verdict p")) }

// The house is placed from the south line, and stands 5 feet from the west one.
fn open_with_close_house() -> BrowserTab {
  tab = open_with_house(plain_lot, plain_lot)
  tab.type("From survey line", "4–1")
  set(tab, "Width, ft", "30")
  set(tab, "Along it, ft", "65")
  set(tab, "In from it, ft", "15")
  expect banner(tab) == too_close
  tab
}

test "splitting a line of the survey doesn't clear a house that was too close" {
  tab = open_with_close_house()
  tab.type("Survey calls", split_lot)
  expect banner(tab)[0] == "No decision yet"
}

// Surveys that have the same name have the same calls.
const surveys = [
  ("plain", plain_lot),
  ("plain", "thence due north 150.00 feet to a pin; N 90° E 100; S 50 yards; W 100"),
  ("split", split_lot),
  ("reordered", "E 100\nS 150\nW 100\nN 150"),
  ("longer", "N 150.001\nE 100\nS 150\nW 100"),
  ("turned", "N 0°00'01\" E 150\nE 100\nS 150\nW 100"),
  ("miscopied", "N 150\nE 100\nS 105\nW 100"),
]

test "whatever is done, there's a decision just while the calls are those that were confirmed" {
  set_time_limit(120s)
  tab = open_with_house(plain_lot, plain_lot)
  var rng = random.new(each(1, 2, 3)), present = "plain", confirmed = "plain"
  for _ in 0..30 {
    match rng.below(10) {
      0 => tab.type("Deed calls", if rng.chance(0.5) { plain_lot } else { split_lot })
      1 => set(tab, "Along it, ft", "{rng.between(20, 60)}")
      2 => tab.type("From survey line", if rng.chance(0.5) { "1–2" } else { "2–3" })
      3 => tab.press_in(css(".movable"), "arrowup")
      4 => tab.reload()
      5 => {
        tab.click("Remove building")
        tab.click("Add a building")
        confirmed = present
      }
      6 => if present != confirmed {
        tab.click("Confirm its place")
        confirmed = present
      }
      else => {
        (name, calls) = surveys[rng.below(surveys.size)]
        tab.type("Survey calls", calls)
        present = name
      }
    }

    is_confirmed = present == confirmed
    expect (banner(tab)[0] != "No decision yet") == is_confirmed
    expect (tab.count(css(".clearances, .dimension")) > 0) == is_confirmed
    expect tab.count(css(".footprint")) == 1
  }
}
