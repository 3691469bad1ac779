import test_tabs { css, open_tab, wait }
import ./page_helpers { drawn, open_with_calls }
import ./rules/sample_lots { plain_lot }

with test_tabs

// This is the plain lot from its northeast corner, by a compass that points 10° east of north.
const by_compass = "S 10 E 150\nS 80 W 100\nN 10 W 150\nN 80 E 100"

test "a different north is found, and the deed is drawn on the survey" {
  tab = open_with_calls(by_compass, plain_lot)
  expect tab.texts(css(".north-finding")) == [
    "The deed's north is 10°00' east of the survey's. It has been turned by that much, with no "
      + "length or angle changed, so that its line A–B runs the way of 3–4, and corner A is on 3.",
  ]
  expect drawn(tab, ".outline.deed polyline")
    == [(100, 150), (100, 0), (0, 0), (0, 150), (100, 150)]
  expect tab.attribute(css(".north.deed"), "transform") == "translate(748 92) rotate(10)"
}

test "the plan can show the deed before it was turned, and a change of mind midway" {
  tab = open_with_calls(by_compass, plain_lot)
  tab.click("Before turning")
  wait(1s)
  expect drawn(tab, ".outline.deed polyline")[..2] == [(100, 150), (126, 2)]
  tab.click("Aligned")
  wait(200ms)
  tab.click("Before turning")
  wait(100ms)
  tab.click("Aligned")
  wait(1s)
  expect drawn(tab, ".outline.deed polyline")[..2] == [(100, 150), (100, 0)]
}

test "the example's corners and lines are compared" {
  tab = open_tab("/")
  tab.click("Accept deed explanation 1")
  expect tab.texts(css(".corners .pair"))
    == ["A and 5", "B and 6", "C and 1", "D and 2", "E and 3", "F and 4"]
  expect tab.texts(css(".corners small")).map(text => text.replace(" ft apart", ""))
    == ["0.00", "5.50", "0.00", "0.00", "9.00", "6.50"]
  expect tab.texts(css(".lines td"))[4..12] == [
    "D–E: 100.70 ft S 19°00' E", "2–3: 109.70 ft S 19°00' E", "0°00'", "+9.00 ft",
    "E–F: 93.30 ft S 23°45' W", "3–4: 84.66 ft S 23°42'24\" W", "0°02'36\"", "−8.64 ft",
  ]
}

test "an extra pin has no partner, and the line that it splits isn't called short" {
  tab = open_with_calls(plain_lot, "N 60\nN 90\nE 100\nS 150\nW 100")
  expect tab.texts(css(".unpaired")) == ["With no partner: 2."]
  expect tab.texts(css(".lines td:last-child")) == ["—", "—", "0.00 ft", "0.00 ft", "0.00 ft"]

  tab.type("Deed calls", "N 150\nE 50\nE 50\nS 150\nW 100")
  expect tab.texts(css(".unpaired")) == ["With no partner: C, 2."]
}

test "a turn that no compass explains is pointed out" {
  tab = open_with_calls("E 120\nS 50\nN 67°22'48\" W 130", "N 120\nE 50\nS 22°37'12\" W 130")
  expect tab.has_text(css(".north-finding"), "90°00' west")
  expect tab.has_text(css(".alert"), "more than a compass would explain")
}
