// A building's place has to be confirmed on the survey's present calls.
import test_tabs { BrowserTab, css }
import ./page_helpers { open_with_house, plain_lot, set }

with test_tabs

const split_lot = "N 70\nN 80\nE 100\nS 150\nW 100"

const too_close = [
  "Too close under both descriptions",
  "The building must be 10.00 ft from each line. It's 5.00 ft from the deed's nearest, "
    + "and 5.00 ft from the survey's nearest.",
]

fn banner(tab: BrowserTab) -> List<Text> { tab.texts(css(".verdict h2, .verdict p")) }

// The house is placed from the south line, and stands 5 feet from the west one.
fn open_with_close_house() -> BrowserTab {
  tab = open_with_house(plain_lot, plain_lot)
  tab.type("From survey line", "4–1")
  set(tab, "Width, ft", "30")
  set(tab, "Along it, ft", "65")
  set(tab, "In from it, ft", "15")
  expect banner(tab) == too_close
  tab
}

test "splitting a line of the survey doesn't clear a house that was too close" {
  tab = open_with_close_house()
  tab.type("Survey calls", split_lot)
  expect banner(tab)[0] == "No decision yet"
}
