import test_tabs { BrowserTab, css, wait }
import ./page_helpers { open_with_house, set, too_close }
import ./rules/sample_lots { plain_lot }

with test_tabs

const plan = css("#drawing")

// The plain lot is 150 feet deep, and is drawn 568 units tall in the middle of the plan.
fn point_to(tab: BrowserTab, east: F64, north: F64) {
  scale = 568.0 / 150.0
  tab.point_at(plan, 400.0 + (east - 50.0) * scale, 360.0 - (north - 75.0) * scale)
}

// How far north and east its dotted corner is, to the nearest foot.
fn position(tab: BrowserTab) -> List<F64> {
  ["Along it, ft", "In from it, ft"].filter_map(field => tab.value(field).to_float()?.round())
}

fn start_drag() -> BrowserTab {
  tab = open_with_house(plain_lot, plain_lot)
  point_to(tab, 50.0, 65.0)
  tab.pointer_down()
  point_to(tab, 80.0, 85.0)
  tab
}

test "the verdict follows a drag, and the building stays where it's dropped" {
  tab = start_drag()
  expect tab.texts(css(".verdict h2")) == [too_close]
  tab.pointer_up()
  point_to(tab, 20.0, 20.0)
  expect position(tab) == [65.0, 65.0]
  tab.reload()
  expect position(tab) == [65.0, 65.0]
}

test "Escape puts it back, and the rest of that drag does nothing" {
  tab = start_drag()
  tab.press("escape")
  point_to(tab, 20.0, 20.0)
  tab.pointer_up()
  expect position(tab) == [45.0, 35.0]
}

test "a touch that the browser cancels puts it back" {
  tab = open_with_house(plain_lot, plain_lot)
  tab.finger_down(plan, 400.0, 400.0)
  tab.finger_move(plan, 400.0, 286.4)
  expect position(tab) == [75.0, 35.0]
  tab.cancel_touch()
  expect position(tab) == [45.0, 35.0]
}

test "it keeps up with the pointer when the plan is zoomed in" {
  tab = open_with_house(plain_lot, plain_lot)
  tab.click("Zoom in")
  wait(1s)
  point_to(tab, 50.0, 65.0)
  tab.pointer_down()
  point_to(tab, 40.0, 80.0)
  tab.pointer_up()
  expect position(tab) == [60.0, 25.0]
}

test "a click doesn't move it, even to the nearest tenth" {
  tab = open_with_house(plain_lot, plain_lot)
  set(tab, "Along it, ft", "45.26")
  tab.click(css(".footprint polygon"))
  expect tab.value("Along it, ft") == "45.26"
}

test "an arrow key moves it a foot, or a tenth with Shift" {
  tab = open_with_house(plain_lot, plain_lot)
  tab.focus(css(".movable"))
  for key in ["arrowup", "arrowup", "arrowdown", "arrowright", "shift+arrowleft"] { tab.press(key) }
  expect tab.value("Along it, ft") == "46" and tab.value("In from it, ft") == "35.9"
}

test "a drag is forgotten if another tab takes the building away" {
  tab = start_drag()
  saved = tab.stored(:local, "lot")
  tab.store(:local, "lot", "\{\}")
  tab.pointer_up()
  tab.store(:local, "lot", saved)
  expect position(tab) == [45.0, 35.0]
}
