// A closed outline's gap of over a foot could be in any of its lines.
import test_tabs { BrowserTab, css }
import ./page_helpers {
  banner, banner_at, cleared, distances_in, flagged, open_with_house, set, too_close,
}
import ./rules/sample_lots { gapped_square, large_square }

with test_tabs

// Its gap is what its last call lacks.
fn square(side: Int, last_call: Str) -> Text { "N {side}\nE {side}\nS {side}\nW {last_call}" }

fn open_with_far_house(deed: Str, survey: Str) -> BrowserTab {
  open_with_house(deed, survey, from: "3–4", along: "500")
}

test "a house isn't cleared that the deed's gap could put too close to its far line" {
  tab = open_with_far_house(gapped_square, large_square)
  for (inward, verdict) in [
    ("15.00", cleared),
    ("14.99", flagged),
    ("12.00", flagged),
    ("10.00", flagged),
    ("9.00", too_close),
  ] {
    expect banner_at(tab, inward)[0] == verdict
    distances = "The building must be 10.00 ft from each line. It's {inward} ft from the deed's "
      + "nearest, and {inward} ft from the survey's nearest."
    gap =
      " The deed's gap of 5.00 ft could be in any of its lines. To be cleared, the building has "
        + "to be 15.00 ft from them."
    expect banner(tab)[1] == (if verdict == flagged { distances + gap } else { distances })

    cell = if inward == "9.00" { "Too close: 9.00 ft" } else { "{inward} ft" }
    expect distances_in(tab)[8..12] == ["C–D", cell, "3–4", cell]
  }

  expect tab.texts(css(".strip-list p, .strip-list td")) == [
    "None. Both describe the same land, to within 0.10 ft. The deed's gap of 5.00 ft could be in any "
      + "of its lines.",
  ]
}

test "a gap only counts once it's shown as over a foot" {
  tab = open_with_far_house(square(1320, each("1319", "1318.996")), large_square)
  expect tab.texts(css(".gap text")) == ["Deed gap 1.00 ft"] and banner_at(tab, "10")[0] == cleared
  expect tab.texts(css(".strip-list p"))
    == ["None. Both describe the same land, to within 0.10 ft."]

  tab.type("Deed calls", square(1320, each("1318.99", "1318.994")))
  expect tab.texts(css(".gap text")) == ["Deed gap 1.01 ft"]
  expect banner_at(tab, "11")[0] == flagged and banner_at(tab, "11.01")[0] == cleared
}

test "a gap that's halfway between two figures is shown and judged as the same one" {
  tab = open_with_far_house(large_square, large_square)
  set(tab, "In from it, ft", "10.5")
  for turn in 1..=6 {
    tab.type(
      "Deed calls",
      "N {turn} E 1320\nS {90 - turn} E 1320\nS {turn} W 1320\nN {90 - turn} W 1318.995",
    )
    shown = if tab.has_text(css(".verdict h2"), cleared) { "1.00 ft" } else { "1.01 ft" }
    expect tab.texts(css(".gap text")) == ["Deed gap {shown}"]
    expect tab.has_text(css(".deed .closure"), "Closes with a gap of {shown}")
  }
}

test "a survey's gap counts too" {
  tab = open_with_far_house(square(5280, "5280"), square(5280, "5278"))
  expect banner_at(tab, "11")[0] == flagged
  expect banner(tab)[1].ends_with(
    "nearest. The survey's gap of 2.00 ft could move the building, which is placed from the survey. "
      + "To be cleared, the building has to be 12.00 ft from the deed's lines. The survey's gap of "
      + "2.00 ft could be in any of its lines. To be cleared, the building has to be 12.00 ft from them."
  )
  expect banner_at(tab, "12")[0] == cleared
  expect tab.has_text(css(".strip-list p"), "The survey's gap of 2.00 ft")
}

// The house is placed from the survey's east line, which may really be 2 feet farther east.
test "the survey's gap counts at the deed's lines too" {
  tab = open_with_far_house("N 5280\nE 5276\nS 5280\nW 5276", "N 5280\nE 5278\nS 5280\nW 5280")
  tab.click("Hold corner A on 1")
  expect banner_at(tab, "12")[0] == flagged
  expect banner(tab)[1]
    == "The building must be 10.00 ft from each line. It's 10.00 ft from the deed's nearest, and "
      + "12.00 ft from the survey's nearest. The survey's gap of 2.00 ft could move the building, "
      + "which is placed from the survey. To be cleared, the building has to be 12.00 ft from the "
      + "deed's lines."

  expect tab.texts(css(".need"))[4..6] == [
    "Needs 10.00 ft, or 12.00 ft with the survey's gap",
    "Needs 10.00 ft, or 12.00 ft with the gap",
  ]

  expect banner_at(tab, "13.99")[0] == flagged and banner_at(tab, "14")[0] == cleared
}

test "the two gaps are added together at the deed's lines, but not at the survey's" {
  tab = open_with_far_house(square(5280, "5275"), square(5280, "5278"))
  expect banner_at(tab, "11")[0] == flagged
  expect banner(tab)[1].contains("be 17.00 ft from the deed's lines")
    and banner(tab)[1].contains("be 12.00 ft from them")
  expect tab.texts(css(".need"))[4..6]
    == ["Needs 10.00 ft, or 17.00 ft with both gaps", "Needs 10.00 ft, or 12.00 ft with the gap"]

  expect banner_at(tab, "16.99")[0] == flagged
  expect banner(tab)[1].ends_with(
    "nearest. The deed's gap of 5.00 ft could be in any of its lines. The survey's gap of 2.00 ft "
      + "could move the building, which is placed from the survey. To be cleared, the building has "
      + "to be 17.00 ft from the deed's lines."
  )

  expect banner_at(tab, "17")[0] == cleared
}

// The survey is 8 feet wider, so the deed's east line could be on its own, or 8 feet in.
test "the gap counts in each of the deed's positions, and is only blamed if nothing else is" {
  tab = open_with_far_house(gapped_square, "N 1320\nE 1328\nS 1320\nW 1328")
  tab.type("From survey line", "1–2")
  expect banner_at(tab, "22.99")[0] == flagged
  expect banner(tab)[1].ends_with("15.00 ft from them, in every position that fits.")
  expect banner_at(tab, "23")[0] == cleared

  tab.click("Hold corner A on 1")
  expect banner_at(tab, "15")[0] == cleared

  // Held by its east side, a deed that's 4 feet wider than the survey has room that the survey
  // lacks.
  tab.type("Deed calls", "N 1320\nE 1332\nS 1320\nW 1327")
  tab.click("Hold corner C on 3")
  expect banner_at(tab, "9")[0] == flagged
  expect banner(tab)[1]
    .ends_with("13.00 ft from the deed's nearest, and 9.00 ft from the survey's nearest.")
}
