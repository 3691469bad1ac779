// The required distances are the town's rule, so they pass from one lot to the next.
import test_tabs { BrowserTab, css, open_tab }
import ./page_helpers {
  banner, cleared, open_example, required_in, saved_by_earlier_page, set, set_all_round,
  set_required, too_close, undo_newest,
}
import ./rules/sample_lots { plain_lot }

with test_tabs

fn start_lot(tab: BrowserTab) {
  tab.click("New lot")
  tab.type("Deed calls", plain_lot)
  tab.type("Survey calls", plain_lot)
  tab.click("Add a building")
}

test "looking at an example doesn't change the distance that the next lot is held to" {
  tab = open_tab("/")
  set_all_round(tab, "25")
  open_example(tab, "7 Mill Street")
  expect required_in(tab) == ["10.00", "10.00", "10.00"]

  tab.reload()
  start_lot(tab)
  set(tab, "Along it, ft", "50")
  set(tab, "In from it, ft", "12")
  expect banner(tab) == [
    too_close,
    "The building must be 25.00 ft from each line. It's 12.00 ft from the deed's nearest, "
      + "and 12.00 ft from the survey's nearest.",
  ]
}

test "whatever is done after a distance is typed, a new lot starts with the last one" {
  set_time_limit(120s)
  tab = open_tab("/")
  start_lot(tab)
  set_required(tab, ["25", "10", "30"])

  var typed: List<Text> = ["25.00", "10.00", "30.00"]
  for (at, field, figure) in [(0, "Front, ft", "7.50"), (2, "Rear, ft", "40.00")] {
    match each("type", "example", "new", "undo", "reload") {
      "type" => {
        set(tab, field, figure)
        typed[at] = figure
      }
      "example" => open_example(tab, "7 Mill Street")
      "new" => start_lot(tab)
      "undo" => if tab.count(css("button", text: "Undo")) > 0 { undo_newest(tab) }
      else => tab.reload()
    }
  }

  tab.click("New lot")
  expect required_in(tab) == typed
}

test "until a distance is typed, a new lot has the last lot's" {
  tab = open_tab("/")
  open_example(tab, "Hartley farm")
  tab.type("Lot or applicant", "Ruiz")
  tab.reload()
  open_example(tab, "7 Mill Street")
  tab.click("New lot")
  expect required_in(tab) == ["10.00", "10.00", "10.00"]

  set(tab, "Side, ft", "8")
  open_example(tab, "Hartley farm")
  tab.click("New lot")
  expect required_in(tab) == ["30.00", "8.00", "30.00"]
}

test "typing one distance over an example's leaves the other two as they were last typed" {
  tab = open_tab("/")
  set_required(tab, ["25", "10", "30"])
  open_example(tab, "Quarry Road, lot 3")
  expect required_in(tab) == ["20.00", "20.00", "20.00"]
  set(tab, "Front, ft", "35")
  expect required_in(tab) == ["35.00", "20.00", "20.00"]
  tab.reload()
  tab.click("New lot")
  expect required_in(tab) == ["35.00", "10.00", "30.00"]
}

test "a distance counts as typed though the field already showed it, but not for being visited" {
  (tab, field) = (open_tab("/"), "Rear, ft")
  set_all_round(tab, "7.5")
  open_example(tab, "Hartley farm")
  (figure, expected) = each(("30", "30.00"), ("30.00", "30.00"), ("3000", "7.50"), ("", "7.50"))
  tab.focus(field)
  if not figure.is_empty() { tab.type(field, figure) }
  if each(true, false) {
    tab.press("enter")
    tab.reload()
  }

  tab.click("New lot")
  expect required_in(tab) == ["7.50", "7.50", expected]
}

test "a distance that's typed in one tab is kept when another opens an example" {
  (first, second) = (open_tab("/"), open_tab("/"))
  set(first, "Front, ft", "25")
  set(second, "Rear, ft", "30")
  open_example(second, "7 Mill Street")
  second.click("New lot")
  expect required_in(second) == ["25.00", "10.00", "30.00"]
}

test "the distance in a lot that an earlier page saved counts as typed" {
  tab = open_tab("/")
  tab.store(:local, "lot", saved_by_earlier_page)
  tab.reload()
  expect tab.value("Lot or applicant") == "Ruiz" and required_in(tab) == ["25.00", "25.00", "25.00"]
  open_example(tab, "7 Mill Street")
  tab.reload()
  tab.click("New lot")
  expect required_in(tab) == ["25.00", "25.00", "25.00"]
}

// The plain lot twice, as the page saved it while it had one distance. Its house is 24 feet from
// the west line.
fn saved_with_one_distance(required: Str, last_typed: Str) -> Text {
  `{"lot":{"name":"Ruiz","deed":{"text":"N 150\nE 100\nS 150\nW 100","standard":1000},`
    + `"survey":{"text":"N 150\nE 100\nS 150\nW 100","standard":10000},`
    + `"held":{"deed":1,"survey":1},`
    + `"building":{"width":40,"depth":30,"line":0,"along":55,"inward":24,"skew":0,"placed_on":[`
    + `{"azimuth":0,"length":150000},{"azimuth":324000,"length":100000},`
    + `{"azimuth":648000,"length":150000},{"azimuth":972000,"length":100000}]},`
    + "\"required\":{required}\}{last_typed}\}"
}

test "one distance that was saved serves for all three, in its lot and as the last typed" {
  (required, last_typed, verdict, next) = each(
    ("25.00", `,"last_typed":25.00`, too_close, "25.00"),
    ("20.00", `,"last_typed":25.00`, cleared, "25.00"),
    ("20.00", "", cleared, "10.00"),
  )

  tab = open_tab("/")
  tab.store(:local, "lot", saved_with_one_distance(required, last_typed))
  tab.reload()
  expect required_in(tab) == [required, required, required]
  expect tab.texts(css(".verdict h2")) == [verdict] and tab.is_visible("Held")

  open_example(tab, "7 Mill Street")
  tab.reload()
  tab.click("New lot")
  expect required_in(tab) == [next, next, next]
}
