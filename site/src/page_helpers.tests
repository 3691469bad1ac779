import test_tabs { BrowserTab, css, open_tab }
import ./rules/distances { Feet }
import ./rules/point { Point }
import ./rules/sample_lots { plain_lot }

// The banner's titles. The second is for when the three distances differ.
pub const cleared = "Meets the required distance"
pub const cleared_for_three = "Meets the required distances"
pub const flagged = "Flagged for a surveyor"
pub const too_close = "Too close under both descriptions"
pub const undecided = "No decision yet"

// The plain lot twice, once the survey's correction is made. Its house is 35 feet from each side.
pub const saved_by_earlier_page = `{"name":"Ruiz",`
  + `"deed":{"text":"N 150\nE 100\nS 150\nW 100","standard":1000},`
  + `"survey":{"text":"N 150\nE 100\nS 105\nW 100","standard":10000,"accepted":{"calls":`
  + `["due north 150 ft","due east 100 ft","due south 105 ft","due west 100 ft"],`
  + `"corrections":[{"call":2,"slip":{"distance_digits":[0,1]}}]}},`
  + `"building":{"width":40,"depth":30,"line":0,"along":55,"inward":35,"skew":0},"required":25.00}`

// There are three ways to open a lot, and each adds to the one before. This one only types the
// calls over the first example's, so that example's house is left waiting to be confirmed.
pub fn open_with_calls(deed: Str, survey: Str) -> BrowserTab {
  tab = open_tab("/")
  tab.type("Deed calls", deed)
  tab.type("Survey calls", survey)
  tab
}

// The house is 40 feet wide and 30 deep. On the plain lot, the usual figures have it cover 35 to 65
// feet east and 45 to 85 feet north.
pub fn open_with_house(
  deed: Str,
  survey: Str,
  from: Str = "1–2",
  along: Str = "45",
  inward: Str = "35",
  required: [Str] = ["10", "10", "10"],
) -> BrowserTab {
  tab = open_with_calls(deed, survey)
  tab.click("Remove building")
  set_required(tab, required)
  tab.click("Add a building")
  tab.type("From survey line", from)
  set(tab, "Along it, ft", along)
  set(tab, "In from it, ft", inward)
  tab
}

// The distances are 25 feet at the front, 10 at the sides and 30 at the rear. No line is marked
// yet, so there's no decision.
pub fn open_with_three_distances(
  deed: Str = plain_lot,
  survey: Str = plain_lot,
  from: Str = "4–1",
  along: Str = "50",
  inward: Str = "25",
) -> BrowserTab {
  required = ["25", "10", "30"]
  open_with_house(deed, survey, from: from, along: along, inward: inward, required: required)
}

// Reads a drawn shape back in feet east and north of the survey's first corner, as someone with a
// ruler would. The survey's first line has to be `first_line` feet long.
pub fn drawn(tab: BrowserTab, selector: Str, first_line: F64 = 150.0) -> List<(Int, Int)> {
  points_of(tab, selector).map(point => on_ground(tab, point, first_line))
}

// The same, for a label or a sign that's anchored to one place.
pub fn anchored(tab: BrowserTab, selector: Str) -> (Int, Int) {
  text = tab.attribute(css(selector), "transform") else panic("it isn't anchored")
  on_ground(tab, point_of(text.replace("translate(", "").replace(")", "")), 150.0)
}

fn on_ground(tab: BrowserTab, point: Point, first_line: F64) -> (Int, Int) {
  survey = points_of(tab, ".outline.survey polyline")
  offset = (point - survey[0]) / (survey[0].distance_to(survey[1]) / first_line)
  (offset.x.round().to_int_clamped(), (-offset.y).round().to_int_clamped())
}

// These are in the plan's own units.
pub fn points_of(tab: BrowserTab, selector: Str) -> List<Point> {
  points_in(tab.attribute(css(selector), "points") else panic("it has no points"))
}

pub fn points_in(text: Str) -> List<Point> { text.split_text(" ").map(pair => point_of(pair)) }

fn point_of(pair: Str) -> Point {
  numbers = pair.split_text(",").filter_map(number => number.to_float())
  Point { x: numbers[0], y: numbers[1] }
}

// Enters a figure in a field that waits for Enter.
pub fn set(tab: BrowserTab, field: Str, figure: Str) {
  tab.type(field, figure)
  tab.press("enter")
}

const required_fields = ["Front, ft", "Side, ft", "Rear, ft"]

// The figures are for the front, the sides and the rear.
pub fn set_required(tab: BrowserTab, figures: [Str]) {
  for i, field in required_fields { set(tab, field, figures[i]) }
}

pub fn set_all_round(tab: BrowserTab, figure: Str) { set_required(tab, [figure, figure, figure]) }

// A field goes on showing "25" if that's how it was typed, so each figure is given two places here.
pub fn required_in(tab: BrowserTab) -> List<Text> {
  required_fields.map(field => "{Feet.read(tab.value(field)) else panic("it isn't a figure")}")
}

// Holds each pair, such as "A on 1", or lets it go if it's held.
pub fn toggle_holds(tab: BrowserTab, pairs: [Str]) {
  for pair in pairs { tab.click("Hold corner {pair}") }
}

pub fn north_in(tab: BrowserTab) -> Text { tab.texts(css(".north-finding"))[0] }

// The other lines are marked as sides.
pub fn mark_lines(tab: BrowserTab, fronts: [Str] = ["4–1"], rear: Str = "2–3") {
  for front in fronts { tab.click("Mark {front} as front") }
  tab.click("Mark {rear} as rear")
  tab.click("Mark the rest as sides")
}

// Each row's line and distance under the deed, and then under the survey.
pub fn distances_in(tab: BrowserTab) -> List<Text> {
  tab.texts(css(".clearances .line, .clearances td.numeric"))
}

// The decision's title, and then its reason.
pub fn banner(tab: BrowserTab) -> List<Text> { tab.texts(css(".verdict h2, .verdict p")) }

// The banner once the house has been moved to this many feet in from its line.
pub fn banner_at(tab: BrowserTab, inward: Str) -> List<Text> {
  set(tab, "In from it, ft", inward)
  banner(tab)
}

pub fn open_example(tab: BrowserTab, name: Str) {
  tab.click("Examples")
  tab.click(name)
}

// F8 takes the focus to the newest toast's button.
pub fn undo_newest(tab: BrowserTab) {
  tab.press("F8")
  expect tab.count(css("button:focus", text: "Undo")) == 1
  tab.press("enter")
}
