// The required distance is the town's rule, so it passes from one lot to the next.
import test_tabs { BrowserTab, css, open_tab }
import ./page_helpers { open_example, plain_lot, saved_by_earlier_page, set, undo_newest }

with test_tabs

const field = "Required distance from each boundary, ft"

// The field only shows once there's a building.
fn start_lot(tab: BrowserTab) {
  tab.click("New lot")
  tab.type("Deed calls", plain_lot)
  tab.type("Survey calls", plain_lot)
  tab.click("Add a building")
}

test "looking at an example doesn't change the distance that the next lot is held to" {
  tab = open_tab("/")
  set(tab, field, "25")
  open_example(tab, "7 Mill Street")
  expect tab.value(field) == "10.00"

  tab.reload()
  start_lot(tab)
  set(tab, "Along it, ft", "50")
  set(tab, "In from it, ft", "12")
  expect tab.texts(css(".verdict h2, .verdict p")) == [
    "Too close under both descriptions",
    "The building must be 25.00 ft from each line. It's 12.00 ft from the deed's nearest, "
      + "and 12.00 ft from the survey's nearest.",
  ]
}

test "whatever is done after a distance is typed, a new lot starts with the last one" {
  set_time_limit(120s)
  tab = open_tab("/")
  start_lot(tab)
  set(tab, field, "25")

  var typed = "25.00"
  for figure in ["7.50", "40.00"] {
    match each("type", "example", "new", "undo", "reload") {
      "type" => {
        set(tab, field, figure)
        typed = figure
      }
      "example" => open_example(tab, "7 Mill Street")
      "new" => start_lot(tab)
      "undo" => if tab.count(css("button", text: "Undo")) > 0 { undo_newest(tab) }
      else => tab.reload()
    }
  }

  start_lot(tab)
  expect tab.value(field) == typed
}

test "until a distance is typed, a new lot has the last lot's" {
  tab = open_tab("/")
  open_example(tab, "Hartley farm")
  tab.type("Lot or applicant", "Ruiz")
  tab.reload()
  open_example(tab, "7 Mill Street")
  start_lot(tab)
  expect tab.value(field) == "10.00"
}

test "a distance counts as typed though the field already showed it, but not for being visited" {
  tab = open_tab("/")
  set(tab, field, "7.5")
  open_example(tab, "Hartley farm")
  (figure, expected) = each(("30", "30.00"), ("30.00", "30.00"), ("3000", "7.50"), ("", "7.50"))
  tab.focus(field)
  if not figure.is_empty() { tab.type(field, figure) }
  if each(true, false) {
    tab.press("enter")
    tab.reload()
  }

  start_lot(tab)
  expect tab.value(field) == expected
}

test "a distance that's typed in one tab is kept when another opens an example" {
  (first, second) = (open_tab("/"), open_tab("/"))
  set(first, field, "25")
  open_example(second, "7 Mill Street")
  start_lot(second)
  expect second.value(field) == "25.00"
}

test "the distance in a lot that an earlier page saved counts as typed" {
  tab = open_tab("/")
  tab.store(:local, "lot", saved_by_earlier_page)
  tab.reload()
  expect tab.value("Lot or applicant") == "Ruiz"
  open_example(tab, "7 Mill Street")
  tab.reload()
  start_lot(tab)
  expect tab.value(field) == "25.00"
}
