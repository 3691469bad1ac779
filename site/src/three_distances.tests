// Each line is judged by its own distance: 25 feet at the front, 10 at a side and 30 at the rear.
import test_tabs { BrowserTab, css }
import ./page_helpers {
  banner, banner_at, cleared_for_three, distances_in, flagged, mark_lines,
  open_with_three_distances, set, set_required, toggle_holds, too_close, undecided,
}
import ./rules/sample_lots { gapped_square, large_square, plain_lot, shallow_lot }

with test_tabs

// The reason, when the building is as far from a line of the deed as from one of the survey.
fn alike(feet: Str, kind: Str, deed_line: Str, survey_line: Str, needed: Str) -> Text {
  "The building is {feet} ft from the deed's {kind} line {deed_line}, where {needed} ft is needed. "
    + "It's {feet} ft from the survey's {kind} line {survey_line}, where {needed} ft is needed."
}

test "a house is held to the front's distance and the rear's, however the deed is written" {
  (deed, front, rear) = each(
    (plain_lot, "D–A", "B–C"),
    ("S 88° E 100\nN 2° E 150\nN 88° W 100\nS 2° W 150", "A–B", "C–D"),
  )

  tab = open_with_three_distances(deed: deed)
  mark_lines(tab)
  expect banner_at(tab, "25")[0] == cleared_for_three
    and banner_at(tab, "90")[0] == cleared_for_three
  expect banner_at(tab, "90.01") == [too_close, alike("29.99", "rear", rear, "2–3", "30.00")]
  expect banner_at(tab, "24.99") == [too_close, alike("24.99", "front", front, "4–1", "25.00")]
  expect tab.texts(css(".clearances td:last-child"))
    == ["10.00 ft", "95.01 ft", "50.00 ft", "Too close: 24.99 ft"]
  expect tab.texts(css(".dimension.survey")) == ["10.00 ft", "24.99 ft"]
  expect tab.texts(css(".dimension.short")) == ["24.99 ft", "24.99 ft"]
}

test "the reason names the line with the least to spare, and a tie goes to the earlier" {
  tab = open_with_three_distances()
  mark_lines(tab)
  expect banner(tab) == [cleared_for_three, alike("10.00", "side", "A–B", "1–2", "10.00")]

  set(tab, "Along it, ft", "49.99")
  expect banner(tab) == [cleared_for_three, alike("25.00", "front", "D–A", "4–1", "25.00")]
  expect tab.texts(css(".dimension.survey")) == ["10.01 ft", "25.00 ft"]
  expect banner_at(tab, "-5")[1]
    == "The building is not within the deed's lines. It's not within the survey's lines."
}

test "the table gives each line's kind and what it needs" {
  tab = open_with_three_distances(deed: "S 88° E 100\nN 2° E 150\nN 88° W 100\nS 2° W 150")
  mark_lines(tab)
  set(tab, "In from it, ft", "24.99")
  expect distances_in(tab) == [
    "D–A side", "10.00 ft", "1–2 side", "10.00 ft",
    "C–D rear", "95.01 ft", "2–3 rear", "95.01 ft",
    "B–C side", "50.00 ft", "3–4 side", "50.00 ft",
    "A–B front", "Too close: 24.99 ft", "4–1 front", "Too close: 24.99 ft",
  ]

  expect tab.texts(css(".need")) == [10, 10, 30, 30, 10, 10, 25, 25].map(it => "Needs {it}.00 ft")
}

test "a corner lot has two fronts" {
  tab = open_with_three_distances()
  tab.click("Mark the rest as sides")
  tab.click("Mark 4–1 as front")
  tab.click("Mark 2–3 as rear")
  expect banner(tab)[0] == cleared_for_three
  tab.click("Mark 1–2 as front")
  expect banner(tab) == [too_close, alike("10.00", "front", "A–B", "1–2", "25.00")]
  set(tab, "Along it, ft", "35")
  expect banner(tab)[0] == cleared_for_three
}

test "the deed's front has its distance in each of its positions" {
  tab = open_with_three_distances(deed: shallow_lot)
  mark_lines(tab)
  set(tab, "Along it, ft", "30")
  expect banner_at(tab, "29")[0] == cleared_for_three
  expect banner_at(tab, "27") == [
    flagged,
    "Whether the building is far enough inside the deed's lines depends on which corner is held.",
  ]

  tab.click("Hold corner A on 1")
  expect banner(tab)[0] == cleared_for_three
  tab.click("Hold corner A on 1")
  tab.click("Hold corner B on 2")
  expect banner(tab) == [
    flagged,
    "The building is 23.00 ft from the deed's front line D–A, where 25.00 ft is needed. It's "
      + "27.00 ft from the survey's front line 4–1, where 25.00 ft is needed.",
  ]
}

test "a deed line that's paired with a front and a side is held to the front's distance" {
  tab = open_with_three_distances(survey: "N 70\nN 80\nE 100\nS 150\nW 100", from: "5–1")
  mark_lines(tab, fronts: ["5–1", "1–2"], rear: "3–4")
  set(tab, "Along it, ft", "40")
  expect banner_at(tab, "90") == [
    flagged,
    "The building is 20.00 ft from the deed's front line A–B, where 25.00 ft is needed. It's "
      + "30.00 ft from the survey's rear line 3–4, where 30.00 ft is needed.",
  ]

  expect distances_in(tab)[..8] == [
    "A–B front", "Too close: 20.00 ft", "1–2 front", "28.28 ft",
    "A–B front", "Too close: 20.00 ft", "2–3 side", "20.00 ft",
  ]

  greatest = "Needs 25.00 ft (the greatest of its partners)"
  expect tab.texts(css(".need"))[..4] == [greatest, "Needs 25.00 ft", greatest, "Needs 10.00 ft"]
  set(tab, "Along it, ft", "35")
  expect banner(tab)[0] == cleared_for_three
}

// The survey's street line is a side for 50 feet, and then a front. The deed is 3 feet shallower.
fn open_staked_street(street: Str) -> BrowserTab {
  survey = "N 150\nE 200\nS 150\nW 50\nW 150"
  tab = open_with_three_distances(
    deed: "N 147\nE 200\nS 147\n{street}",
    survey: survey,
    from: "5–1",
  )
  mark_lines(tab, fronts: ["5–1"])
  set(tab, "Along it, ft", "10")
  tab
}

test "a deed line that runs along a side and a front is a front, wherever its stake is" {
  tab = open_staked_street("W 120\nW 80")
  expect banner(tab)[0] == flagged

  toggle_holds(tab, ["B on 2", "C on 3"])
  expect banner(tab)[0] == flagged
  expect banner(tab)[1].starts_with(
    "The building is 22.00 ft from the deed's front line D–E, where 25.00 ft is needed."
  )
  expect distances_in(tab)[12..15] == ["D–E front", "Too close: 22.00 ft", "4–5 side"]
  expect tab.texts(css(".need"))[6]
    == "Needs 25.00 ft (the greatest of the lines that it runs along)"
  expect banner_at(tab, "28")[0] == cleared_for_three
}

test "a deed line that runs along a front for only a foot, or not at all, is still a side" {
  tab = open_staked_street(each("W 50\nW 150", "W 51\nW 149"))
  toggle_holds(tab, ["B on 2", "C on 3"])
  expect distances_in(tab)[12] == "D–E side" and tab.texts(css(".need"))[6] == "Needs 10.00 ft"
}

test "a deed line that runs 6 feet past a shallow bend takes the distance of the line beyond it" {
  tab = open_with_three_distances(
    deed: "N 100\nN 20° E 94\nE 100\nS 188.33\nW 132.15",
    survey: "N 94\nN 20° E 100.39\nE 97.81\nS 188.33\nW 132.15",
    from: "1–2",
    along: "20",
  )

  mark_lines(tab, fronts: ["2–3"], rear: "3–4")
  expect banner_at(tab, "15") == [
    flagged,
    "The building is 15.00 ft from the deed's front line A–B, where 25.00 ft is needed. It's "
      + "15.00 ft from the survey's side line 1–2, where 10.00 ft is needed.",
  ]
}

test "a deed line with no partner is held to the greatest of the three" {
  tab = open_with_three_distances(deed: "N 130\nN 45° E 28.28\nE 80\nS 150\nW 100")
  mark_lines(tab)
  tab.click("Hold corner A on 1")
  set(tab, "Along it, ft", "40")
  expect banner_at(tab, "85")[0] == flagged
  expect banner(tab)[1].contains("24.74 ft from the deed's unpaired line B–C, where 30.00 ft is")
  expect distances_in(tab)[16..] == ["B–C", "Too close: 24.74 ft", "—", "—"]
  expect tab.texts(css(".need"))[8..]
    == ["Needs 30.00 ft (no partner, so the greatest of the three)"]

  expect banner_at(tab, "75")[0] == cleared_for_three
  expect banner(tab)[1].contains("32.01 ft from the deed's unpaired line B–C, where 30.00 ft is")
}

fn gap_reason(enough: Str) -> Text {
  " The deed's gap of 5.00 ft could be in any of its lines. To be cleared, the building has to keep "
    + "that much more from each, which is {enough}."
}

test "a wide gap is added to each line's own distance" {
  tab = open_with_three_distances(deed: gapped_square, survey: large_square, from: "3–4")
  mark_lines(tab, fronts: ["3–4"], rear: "1–2")
  set(tab, "Along it, ft", "500")
  expect banner_at(tab, "30")[0] == cleared_for_three and banner_at(tab, "24.99")[0] == too_close
  expect banner_at(tab, "29.99") == [
    flagged,
    alike("29.99", "front", "C–D", "3–4", "25.00") + gap_reason("30.00 ft from its front line C–D"),
  ]

  expect tab.texts(css(".need"))[4..6]
    == ["Needs 25.00 ft, or 30.00 ft with the gap", "Needs 25.00 ft"]
  expect tab.count(css(".clearances .danger")) == 0

  tab.type("From survey line", "2–3")
  expect banner_at(tab, "15")[0] == cleared_for_three and banner_at(tab, "14.99")[0] == flagged
  expect banner(tab)[1].ends_with(gap_reason("15.00 ft from its side line B–C"))
}

test "a wide gap is added to the greatest distance of the lines that a deed line runs along" {
  tab = open_with_three_distances(
    deed: "N 1320\nE 700\nE 620\nS 1320\nW 1317",
    survey: "N 1320\nE 600\nE 720\nS 1320\nW 1320",
    from: "2–3",
    along: "100",
  )

  mark_lines(tab, fronts: ["5–1"], rear: "3–4")
  toggle_holds(tab, ["B on 2"])
  expect distances_in(tab)[4] == "B–C rear"
  expect tab.texts(css(".need"))[2]
    == "Needs 30.00 ft (the greatest of the lines that it runs along), or 33.00 ft with the gap"
  expect banner_at(tab, "33")[0] == cleared_for_three and banner_at(tab, "32.99")[0] == flagged
  expect banner(tab)[1].ends_with("which is 33.00 ft from its rear line B–C.")
}

test "the survey's wide gap is added to each deed line's own distance too" {
  tab = open_with_three_distances(
    deed: "N 1320\nE 1316\nS 1320\nW 1316",
    survey: gapped_square,
    from: "3–4",
  )
  tab.type("Survey must close to", "1 in 1,000")
  mark_lines(tab, fronts: ["3–4"], rear: "1–2")
  tab.click("Hold corner A on 1")
  set(tab, "Along it, ft", "500")
  expect banner_at(tab, "34")[0] == cleared_for_three and banner_at(tab, "33.99")[0] == flagged
  expect banner(tab)[1].ends_with(
    "The survey's gap of 5.00 ft could move the building, which is placed from the survey. To be "
      + "cleared, the building has to keep that much more from each of the deed's lines, which is "
      + "30.00 ft from its front line C–D."
  )
}

// The survey is 8 feet wider. As the deed is drawn, its north side has the least to spare, and has
// enough. It's the rear, in the other position, that holds the house back.
test "the distance that would clear a house is given for the position that holds it back" {
  tab = open_with_three_distances(
    deed: gapped_square,
    survey: "N 1320\nE 1328\nS 1320\nW 1328",
    from: "1–2",
  )
  mark_lines(tab, fronts: ["3–4"], rear: "1–2")
  set(tab, "Along it, ft", "1264")
  expect banner_at(tab, "42.99")[1].starts_with("The building is 16.00 ft from the deed's side")
  expect banner(tab)[1]
    .ends_with(gap_reason("35.00 ft from its rear line A–B, in every position that fits"))
  expect banner_at(tab, "43")[0] == cleared_for_three
}

// One corner of the house points into the deed's gap of 20 feet, which is in its west side.
test "a gap that has less to spare than any line is named too" {
  deed = "N 2630\nE 5280\nS 5280\nW 5280\nN 2630"
  tab = open_with_three_distances(deed: deed, survey: "N 5280\nE 5280\nS 5280\nW 5280", from: "1–2")
  mark_lines(tab, fronts: ["1–2"], rear: "3–4")
  tab.click("Hold corner C on 3")
  set_required(tab, ["10", "5", "30"])
  set(tab, "Turned, degrees", "45")
  set(tab, "Along it, ft", "2640")
  expect banner_at(tab, "5")[1].starts_with(
    "The building is 10.60 ft from the deed's front line A–B, where 10.00 ft is needed, and 5.00 ft "
      + "from its gap, where 10.00 ft is needed."
  )

  expect banner_at(tab, "12")[1].ends_with("which is 30.00 ft from the gap itself.")
}

test "the decision comes back with the calls that were marked" {
  tab = open_with_three_distances()
  mark_lines(tab)
  tab.type("Survey calls", "E 100\nS 150\nW 100\nN 150")
  expect banner(tab)[0] == undecided
  tab.type("Survey calls", plain_lot)
  expect banner(tab)[0] == cleared_for_three
}
