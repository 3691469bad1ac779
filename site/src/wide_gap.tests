// A closed outline's gap of over a foot could be in any of its lines.
import test_tabs { BrowserTab, css }
import ./page_helpers { open_with_house, set }

with test_tabs

// Its gap is what its last call lacks.
fn square(side: Int, last_call: Str) -> Text { "N {side}\nE {side}\nS {side}\nW {last_call}" }

fn open_with_far_house(deed: Str, survey: Str) -> BrowserTab {
  tab = open_with_house(deed, survey)
  tab.type("From survey line", "3–4")
  set(tab, "Along it, ft", "500")
  tab
}

fn verdict_at(tab: BrowserTab, inward: Str) -> Text {
  set(tab, "In from it, ft", inward)
  tab.texts(css(".verdict h2"))[0]
}

test "a house isn't cleared that the deed's gap could put too close to its far line" {
  tab = open_with_far_house(square(1320, "1315"), square(1320, "1320"))
  expect verdict_at(tab, "12") == "Flagged for a surveyor"
}
