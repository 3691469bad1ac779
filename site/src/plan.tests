import test_tabs { css, open_tab, wait }
import ./page_helpers { anchored, drawn, open_with_calls, open_with_house, points_of, set }
import ./rules/sample_lots { crossed_lot, narrow_lot, plain_lot }

with test_tabs

test "an open outline is drawn open, with its gap marked" {
  tab = open_with_calls("N 150\nE 100\nS 105\nW 100", plain_lot)
  expect drawn(tab, ".outline.survey polyline") == [(0, 0), (0, 150), (100, 150), (100, 0), (0, 0)]
  expect drawn(tab, ".outline.deed polyline") == [(0, 0), (0, 150), (100, 150), (100, 45), (0, 45)]
  expect drawn(tab, ".gap.deed polyline") == [(0, 45), (0, 0)]
  expect tab.texts(css(".gap.failing text")) == ["Deed gap 45.00 ft"]
}

test "a survey's gap is marked too, with a ring on its loose end" {
  tab = open_with_calls(plain_lot, "N 150\nE 100\nS 105\nW 100")
  expect drawn(tab, ".gap.survey polyline") == [(0, 45), (0, 0)]
  expect anchored(tab, ".gap.survey > g:first-of-type") == (0, 45)
  expect tab.texts(css(".gap.failing text")) == ["Survey gap 45.00 ft"]
}

test "a deed's gap is turned and slid with it" {
  tab = open_with_calls("S 10 E 150\nS 80 W 100\nN 10 W 105\nN 80 E 100", plain_lot)
  expect drawn(tab, ".gap.deed polyline") == [(100, 105), (100, 150)]
}

test "a loose end is on the plan, however far it has strayed" {
  stray = "N 150\nE 100\nS 150\nE 900"
  (deed, survey) = each((stray, plain_lot), (plain_lot, stray))
  tab = open_with_calls(deed, survey)
  for point in points_of(tab, ".gap.failing polyline") {
    expect 0.0 < point.x < 800.0 and 0.0 < point.y < 720.0
  }
}

test "an outline that crosses itself is marked as failing, however small its gap" {
  tab = open_with_calls(crossed_lot, plain_lot)
  expect tab.texts(css(".gap.failing text")) == ["Deed gap 0.01 ft"]
}

test "a gap that's within the standard is still marked" {
  tab = open_with_calls("N 150\nE 100\nS 150\nW 99.9", plain_lot)
  expect tab.texts(css(".gap text")) == ["Deed gap 0.10 ft"] and tab.count(css(".failing")) == 0
}

test "the corners and the survey's lines are labeled" {
  tab = open_with_calls(plain_lot, plain_lot)
  expect tab.texts(css(".corner-name")) == ["1", "2", "3", "4", "A", "B", "C", "D"]
  expect tab.texts(css(".line-label"))[2] == "S 0°00' E · 150.00 ft"
}

test "a building that's added stands in the middle of the lot" {
  tab = open_with_calls(plain_lot, plain_lot)
  tab.click("Remove building")
  tab.click("Add a building")
  expect drawn(tab, ".footprint polygon") == [(35, 55), (35, 95), (65, 95), (65, 55)]
}

test "the building is drawn where its figures put it" {
  tab = open_with_house(plain_lot, plain_lot)
  expect drawn(tab, ".footprint polygon") == [(35, 45), (35, 85), (65, 85), (65, 45)]

  set(tab, "Turned, degrees", "90")
  expect drawn(tab, ".footprint polygon") == [(35, 45), (75, 45), (75, 15), (35, 15)]

  tab.click("Remove building")
  expect tab.count(css(".footprint, .dimension")) == 0
}

test "the nearest line of each description is measured to, and any other that's too close" {
  tab = open_with_house(narrow_lot, plain_lot)
  tab.click("Hold corner A on 1")
  set(tab, "In from it, ft", "58")
  expect tab.texts(css(".dimension.deed.short")) == ["8.00 ft"]
  expect tab.texts(css(".dimension.survey:not(.short)")) == ["12.00 ft"]
  expect drawn(tab, ".dimension.deed polyline").map(point => point.0) == [88, 96]
  expect drawn(tab, ".dimension.survey polyline").map(point => point.0) == [88, 100]

  set(tab, "Along it, ft", "9")
  expect tab.texts(css(".dimension.short")) == ["8.00 ft", "9.00 ft", "9.00 ft"]

  set(tab, "Along it, ft", "10")
  expect tab.texts(css(".dimension.short")) == ["8.00 ft"]
}

test "the key lists what's drawn" {
  tab = open_with_house(narrow_lot, plain_lot)
  expect tab.texts(css(".legend > span")) == [
    "Deed",
    "Survey",
    "Only in the survey",
    "Where a building can go",
    "Building (drag to move)",
  ]
}

// The lot is 568 units tall and centered at (400, 360), which makes a foot 3.7867 units.
test "the scale bar and the building's dot are true to the drawing" {
  tab = open_with_house(plain_lot, plain_lot)
  expect tab.texts(css(".scale-bar text")) == ["20 ft"]
  expect tab.attribute(css(".scale-bar path"), "d")?.starts_with("M0 -6V0H75.73") == true
  expect tab.attribute(css(".footprint > g"), "transform") == "translate(343.20,473.60)"
}

test "distances aren't drawn to a deed that has been turned back" {
  tab = open_tab("/")
  tab.click("Accept deed explanation 1")
  expect tab.texts(css(".dimension")) == ["11.84 ft", "18.00 ft"]
  tab.click("Before turning")
  wait(1s)
  expect tab.count(css(".dimension")) == 0
}
