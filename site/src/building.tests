import test_tabs { css, open_tab }
import ./page_helpers {
  banner, cleared, distances_in, flagged, open_with_house, set, set_all_round, too_close, undecided,
}
import ./rules/sample_lots { crossed_lot, narrow_lot, plain_lot, unclosed_lot, upright_square }

with test_tabs

test "the example's building is flagged, first for the gap and then for the strip" {
  tab = open_tab("/")
  expect tab.texts(css(".verdict h2")) == [flagged]
  expect tab.has_text(css(".verdict p"), "The deed does not close")
  expect tab.has_text(css(".building .alert"), "The deed encloses no lot")
  expect tab.texts(css(".dimension")) == ["18.00 ft"]

  tab.click("Accept deed explanation 1")
  expect banner(tab) == [
    flagged,
    "The building must be 15.00 ft from each line. It's 11.84 ft from the deed's nearest, "
      + "and 18.00 ft from the survey's nearest.",
  ]
}

test "each distance is listed, and the verdict follows the building across the strip" {
  tab = open_with_house(narrow_lot, plain_lot)
  tab.click("Hold corner A on 1")
  set(tab, "In from it, ft", "58")
  expect distances_in(tab) == [
    "A–B", "58.00 ft", "1–2", "58.00 ft",
    "B–C", "65.00 ft", "2–3", "65.00 ft",
    "C–D", "Too close: 8.00 ft", "3–4", "12.00 ft",
    "D–A", "45.00 ft", "4–1", "45.00 ft",
  ]
  expect tab.texts(css(".clearances .danger")) == ["Too close: 8.00 ft"]
  expect tab.texts(css(".need")) == List.filled(8, Text("Needs 10.00 ft"))
  expect tab.texts(css(".verdict h2")) == [flagged]

  set(tab, "In from it, ft", "56")
  expect tab.texts(css(".verdict h2")) == [cleared]
  expect tab.count(css(".clearances .danger")) == 0

  set_all_round(tab, "14.01")
  expect tab.texts(css(".verdict h2")) == [too_close]
}

test "each field changes its own measure" {
  tab = open_with_house(plain_lot, plain_lot)
  tab.type("From survey line", "2–3")
  set(tab, "Width, ft", "20")
  set(tab, "Depth, ft", "12.5")
  set(tab, "Turned, degrees", "90")
  expect tab.texts(css(".clearances td:last-child"))
    == ["32.50 ft", "35.00 ft", "55.00 ft", "95.00 ft"]
  expect tab.texts(css(".placing")) == [
    "It's 20.00 ft by 12.50 ft. Its dotted corner is 45.00 ft along survey line 2–3 and "
      + "35.00 ft in, and it's turned 90° clockwise.",
  ]
}

test "a figure that makes no sense changes nothing" {
  tab = open_with_house(plain_lot, plain_lot)
  before = tab.texts(css(".clearances td, .verdict p"))
  field = each("Width, ft", "Front, ft", "Side, ft", "Rear, ft")
  for figure in ["0", "-3", "ten", ""] {
    set(tab, field, figure)
    expect tab.texts(css(".clearances td, .verdict p")) == before
  }
}

test "a building off the lot isn't cleared, however far it is from the lines" {
  tab = open_with_house(plain_lot, plain_lot)
  set(tab, "In from it, ft", "-200")
  expect tab.texts(css(".verdict h2")) == [too_close]
  expect tab.has_text(css(".verdict p"), "not within the deed's lines, and not within the survey's")
}

test "a building across a notch isn't said to be within the lines, though its corners are" {
  notched = "N 150\nE 45\nS 120\nE 10\nN 120\nE 45\nS 150\nW 100"
  tab = open_with_house(plain_lot, plain_lot)
  tab.type("Deed calls", notched)
  expect tab.texts(css(".verdict h2")) == [flagged]
  expect tab.has_text(css(".verdict p"), "It's not within the deed's lines, and 35.00 ft from")
}

test "a description that encloses no lot is named, and leaves no strips, whichever it is" {
  (field, name) = each(("Deed calls", "deed"), ("Survey calls", "survey"))
  (calls, fault) = each((crossed_lot, "crosses itself"), (unclosed_lot, "does not close"))
  tab = open_with_house(narrow_lot, plain_lot)
  expect tab.count(css("path.strip")) == 1

  tab.type(field, calls)
  if name == "survey" { tab.click("Confirm its place") }
  expect tab.count(css("path.strip, .strip-list td")) == 0
  expect tab.texts(css(".verdict h2, .verdict p, .building .alert")) == [
    flagged,
    "The {name} {fault}, so the building can't be checked against it.",
    "The {name} encloses no lot, so don't rely on its distances.",
  ]
}

test "each verdict has its own sign and color, in the banner and on the plan" {
  tab = open_with_house(narrow_lot, plain_lot)
  tab.click("Hold corner A on 1")
  var signs = Set<Text>()
  for (inward, verdict) in [("56", "clear"), ("58", "needs_surveyor"), ("61", "too_close")] {
    set(tab, "In from it, ft", inward)
    expect tab.count(css(".verdict.is-{verdict}, .footprint.is-{verdict}")) == 2
    signs.add(tab.attribute(css(".verdict svg path"), "d") else "")
  }

  expect signs.size == 3
}

test "a verdict that rests on which corner is held says so" {
  tab = open_with_house(narrow_lot, plain_lot)
  set(tab, "In from it, ft", "12")
  expect tab.has_text(css(".verdict p"), "depends on which corner is held")
  tab.click("Hold corner A on 1")
  expect tab.texts(css(".verdict h2")) == [cleared]
}

test "a verdict that rests on the deed's turn is still flagged when a corner is held" {
  tab = open_with_house(upright_square, "N 120\nN 88 E 120\nS 120\nS 88 W 120")
  set(tab, "In from it, ft", "78")
  expect tab.has_text(css(".doubt"), "If a corner has been found on the ground, hold it.")

  tab.click("Hold corner A on 1")
  expect tab.texts(css(".verdict h2, .verdict p, .doubt")) == [
    flagged,
    "Whether the building is 10.00 ft inside the deed's lines depends on how the deed is turned, "
      + "which one corner can't settle.",
    "The deed fits about as well at another turn, which would move the strips. One corner can't "
      + "settle that, but a second corner would. If another has been found on the ground, hold it too.",
  ]
}

// The deed closes to 1 in 1,055, with a gap of 20 feet in its west side, which the survey puts 10
// feet farther out. One corner of the house points into that gap, and no wall is within 10 feet of
// a line.
test "a building isn't cleared for standing by a closed outline's gap" {
  deed = "N 2630\nE 5280\nS 5280\nW 5280\nN 2630"
  tab = open_with_house(deed, "N 5280\nE 5290\nS 5280\nW 5290")
  tab.click("Hold corner C on 3")
  set(tab, "Turned, degrees", "45")
  set(tab, "Along it, ft", "2640")
  set(tab, "In from it, ft", "15")
  expect tab.count(css(".clearances .danger")) == 0
  expect banner(tab) == [
    flagged,
    "The building must be 10.00 ft from each line. It's 5.00 ft from the gap in the deed's lines, "
      + "and 15.00 ft from the survey's nearest.",
  ]
  expect tab.texts(css(".dimension.short")) == ["5.00 ft"]

  set(tab, "In from it, ft", "20")
  expect tab.count(css(".dimension.short")) == 0
  expect tab.has_text(
    css(".verdict p"),
    "To be cleared, the building has to be 30.00 ft from them.",
  )

  set(tab, "In from it, ft", "40")
  expect tab.count(css(".verdict.is-clear")) == 1
}

test "there's no verdict from a description that can't be read, or a line that has gone" {
  tab = open_with_house(plain_lot, plain_lot)
  tab.type("From survey line", "4–1")
  tab.type("Deed calls", "{plain_lot}\nN")
  expect banner(tab) == [undecided, "Part of the deed can't be read."]

  tab.type("Deed calls", plain_lot)
  tab.type("Survey calls", "N 120\nE 50\nS 22°37'12\" W 130")
  expect tab.texts(css(".verdict h2")) == [undecided]
  expect tab.has_text(css(".building .alert"), "Choose one to measure from.")
}

// The survey is 4 feet wider, and its east line is 4 inches longer than the deed's.
test "a few inches in one line don't settle which side the extra width is on" {
  tab = open_with_house(narrow_lot, "N 150\nN 89°49'41\" E 100\nS 150.3\nW 100")
  set(tab, "In from it, ft", "12")
  expect tab.has_text(css(".verdict p"), "depends on which corner is held")
  expect tab.count(css(".doubt")) == 1

  tab.click("Hold corner D on 4")
  expect tab.has_text(css(".verdict p"), "8.00 ft from the deed's nearest, and 12.00 ft from")
  tab.click("Hold corner D on 4")
  tab.click("Hold corner A on 1")
  expect tab.texts(css(".verdict h2")) == [cleared]
}
