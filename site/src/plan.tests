import test_tabs { css }
import ./page_helpers { drawn, open_with, plain_lot }

with test_tabs

test "an open outline is drawn open, with its gap marked" {
  tab = open_with("N 150\nE 100\nS 105\nW 100", plain_lot)
  expect drawn(tab, ".outline.survey polyline") == [(0, 0), (0, 150), (100, 150), (100, 0), (0, 0)]
  expect drawn(tab, ".outline.deed polyline") == [(0, 0), (0, 150), (100, 150), (100, 45), (0, 45)]
  expect drawn(tab, ".gap.deed polyline") == [(0, 45), (0, 0)]
  expect tab.texts(css(".gap.failing text")) == ["Deed gap 45.00 ft"]
}

test "a gap that's within the standard is still marked" {
  tab = open_with("N 150\nE 100\nS 150\nW 99.9", plain_lot)
  expect tab.texts(css(".gap text")) == ["Deed gap 0.10 ft"] and tab.count(css(".failing")) == 0
}

test "the corners and the survey's lines are labeled" {
  tab = open_with(plain_lot, plain_lot)
  expect tab.texts(css(".corner-name")) == ["1", "2", "3", "4", "A", "B", "C", "D"]
  expect tab.texts(css(".line-label"))[2] == "S 0°00' E · 150.00 ft"
}
