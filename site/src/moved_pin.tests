// Two held corners that are farther apart in one description can't both be where they were.
import test_tabs { BrowserTab, css }
import ./page_helpers {
  banner, banner_at, cleared_for_three, distances_in, flagged, mark_lines,
  open_with_three_distances, set, toggle_holds, too_close,
}
import ./rules/sample_lots { shallow_lot }

with test_tabs

const on_moved_pin =
  " The held corners are farther apart in one description, and only one may have "
    + "moved. The result isn't the same with the deed laid exactly on each."

// The deed is 4 feet shallower than the survey, and both ends of its west line are held.
fn open_shallow_lot(pairs: [Str]) -> BrowserTab {
  tab = open_with_three_distances(deed: shallow_lot)
  mark_lines(tab)
  set(tab, "Along it, ft", "30")
  toggle_holds(tab, pairs)
  tab
}

test "two pins don't clear a house that one of them flags" {
  tab = open_shallow_lot(each(["A on 1", "B on 2"], ["B on 2", "A on 1"]))
  expect banner_at(tab, "27") == [
    flagged,
    "The building is 25.00 ft from the deed's front line D–A, where 25.00 ft is needed. It's "
      + "27.00 ft from the survey's front line 4–1, where 25.00 ft is needed.{on_moved_pin}",
  ]

  expect distances_in(tab)[12..14] == ["D–A front", "25.00 ft"]
  expect tab.texts(css(".strip-list td:last-child")) == ["200 sq ft", "200 sq ft"]
  expect tab.count(css(".doubt")) == 0

  expect banner_at(tab, "28.99")[0] == flagged
  expect banner_at(tab, "29")[0] == cleared_for_three
  expect banner_at(tab, "24.99")[0] == too_close
}

// The deed is 4 feet deeper. Laid on its rear pin, its front line is 26 feet from the house.
test "nor do they turn down a house that one of them would send to a surveyor" {
  tab = open_with_three_distances(deed: "N 154\nE 100\nS 154\nW 100")
  mark_lines(tab)
  toggle_holds(tab, ["A on 1", "B on 2"])
  expect banner_at(tab, "22")[0] == flagged and banner(tab)[1].ends_with(on_moved_pin)
  expect banner_at(tab, "20.99")[0] == too_close
}
