// The clerk can hold a corner, which settles where the deed lies, and a second, which settles its
// turn.
import test_tabs { BrowserTab, css, open_tab, wait }
import ./page_helpers {
  anchored, banner, banner_at, cleared, cleared_for_three, distances_in, drawn, flagged, mark_lines,
  north_in, open_with_calls, open_with_house, open_with_three_distances, set, toggle_holds,
  too_close,
}
import ./rules/sample_lots {
  gapped_square, large_square, leaning_square, narrow_lot, plain_lot, shallow_lot, unclosed_lot,
  upright_square,
}

with test_tabs

fn held_in(tab: BrowserTab) -> List<Text> {
  tab.texts(css(".corners li:has([aria-pressed=true]) .pair"))
}

const leaning_lot = "N 2° E 150\nE 100\nS 2° W 150\nW 100"

fn open_leaning_lot() -> BrowserTab {
  open_with_house(plain_lot, leaning_lot, along: "90", inward: "57")
}

fn apart_in(tab: BrowserTab) -> List<Text> {
  tab.texts(css(".corners small")).map(text => text.replace(" ft apart", ""))
}

fn decision(title: Str, by_deed: Str, by_survey: Str, then: Str = "") -> List<Text> {
  [
    title,
    "The building must be 10.00 ft from each line. It's {by_deed} ft from the deed's nearest, and "
      + "{by_survey} ft from the survey's nearest.{then}",
  ]
}

test "holding a corner moves the deed, until a call is changed" {
  tab = open_with_calls(narrow_lot, plain_lot)
  expect tab.count(css(".doubt")) == 1
  toggle_holds(tab, ["C on 3"])
  expect tab.count(css(".doubt")) == 0
  expect held_in(tab) == ["C and 3"]
  expect drawn(tab, ".outline.deed polyline")[0] == (4, 0)

  toggle_holds(tab, ["C on 3"])
  expect drawn(tab, ".outline.deed polyline")[0] == (0, 0)

  toggle_holds(tab, ["C on 3"])
  tab.type("Deed calls", "N 150\nE 97\nS 150\nW 97")
  expect tab.count(css(".doubt")) == 1

  toggle_holds(tab, ["C on 3"])
  tab.type("Survey calls", "N 150\nE 101\nS 150\nW 101")
  expect tab.count(css(".doubt")) == 1
}

test "two pins at the street flag a house that one had cleared, whichever is held first" {
  tab = open_leaning_lot()
  toggle_holds(tab, ["A on 1"])
  expect north_in(tab).starts_with("The deed's north is 2°00' east")
  expect banner(tab) == decision(cleared, "13.00", "12.93")

  toggle_holds(tab, ["D on 4"])
  expect north_in(tab)
    == "Both use the same north. The deed's straight line between the held "
      + "corners, A on 1 and D on 4, lies along the survey's."
  expect apart_in(tab) == ["0.00", "5.24", "5.24", "0.00"]
  expect tab.texts(css(".totals"))
    == ["In all, 402 sq ft is only in the deed, and 392 sq ft only in the survey."]
  expect banner(tab) == decision(flagged, "8.51", "12.93")

  (screen, saved) = (tab.screen(), tab.stored(:local, "lot"))
  toggle_holds(tab, ["A on 1", "D on 4", "D on 4", "A on 1"])
  expect tab.screen() == screen and tab.stored(:local, "lot") == saved
}

test "two pins at the back of that lot clear the house" {
  tab = open_leaning_lot()
  toggle_holds(tab, ["B on 2", "C on 3"])
  expect north_in(tab).starts_with("Both use the same north.") and apart_in(tab)[0] == "5.24"
  expect banner(tab) == decision(cleared, "13.75", "12.93")
}

test "a second corner settles a house that depended on the turn, and letting it go unsettles it" {
  tab = open_with_house(upright_square, leaning_square, from: "4–1", along: "9", inward: "70")
  toggle_holds(tab, ["A on 1"])
  expect banner(tab)[0] == flagged and banner(tab)[1].contains("depends on how the deed is turned")
  expect tab.has_text(css(".doubt"), "a second corner would")
  with_one = tab.screen()

  toggle_holds(tab, ["B on 2"])
  expect north_in(tab)
    == "The deed's north is 2°00' east of the survey's. It has been turned by "
      + "that much, with no length or angle changed, so that its straight line between the held "
      + "corners, A on 1 and B on 2, lies along the survey's."
  expect tab.count(css(".doubt")) == 0 and banner(tab) == decision(cleared, "11.51", "11.43")

  toggle_holds(tab, ["B on 2"])
  expect tab.screen() == with_one

  toggle_holds(tab, ["D on 4"])
  expect tab.count(css(".doubt")) == 0 and banner(tab) == decision(flagged, "9.00", "11.43")
}

test "holding two changes neither the pairs, the marks nor the building's place" {
  tab = open_with_three_distances(deed: upright_square, survey: leaning_square)
  mark_lines(tab)
  set(tab, "Along it, ft", "40")
  kept = ".corners .pair, .kind-label, .placing"
  before = tab.texts(css(kept))

  toggle_holds(tab, ["A on 1", "D on 4"])
  expect banner(tab)[0] == cleared_for_three and tab.texts(css(kept)) == before

  toggle_holds(tab, ["D on 4", "B on 2"])
  expect banner(tab)[0] == cleared_for_three and tab.texts(css(kept)) == before
  expect banner(tab)[1].starts_with("The building is 26.38 ft from the deed's front line D–A,")
}

test "two pins across the lot set the turn by its diagonal" {
  deed = "N 3° W 150\nN 87° E 100\nS 3° E 150\nS 87° W 100"
  survey = "N 1°51' W 154.88\nS 87°23' E 105.11\nS 1°51' E 154.88\nN 87°23' W 105.11"
  tab = open_with_house(deed, survey, along: "90", inward: "12")
  toggle_holds(tab, ["A on 1"])
  expect banner(tab)[0] == cleared

  toggle_holds(tab, ["C on 3"])
  expect north_in(tab).starts_with("The deed's north is 3°00' east") and apart_in(tab)[1] == "6.93"
  expect tab.texts(css(".totals"))
    == ["In all, 0 sq ft is only in the deed, and 1,230 sq ft only in the survey."]
  expect banner(tab) == decision(flagged, "7.79", "12.00")
}

test "no third corner can be held, and both holds last until a description is edited" {
  tab = open_leaning_lot()
  toggle_holds(tab, ["A on 1", "D on 4"])
  expect tab.is_disabled("Hold corner B on 2") and tab.is_disabled("Hold corner C on 3")

  tab.reload()
  expect held_in(tab) == ["A and 1", "D and 4"] and banner(tab)[0] == flagged

  toggle_holds(tab, ["A on 1"])
  expect held_in(tab) == ["D and 4"] and not tab.is_disabled("Hold corner B on 2")
  expect north_in(tab).starts_with("The deed's north is 2°00' east")
  expect north_in(tab).ends_with("corner D is on 4.")
  expect banner(tab) == decision(cleared, "12.93", "12.93")

  toggle_holds(tab, ["A on 1"])
  (field, calls) = each(("Deed calls", plain_lot), ("Survey calls", leaning_lot))
  tab.type(field, calls.replace("150\nE", "150 feet\nE"))
  expect held_in(tab).is_empty() and tab.count(css(".corners li")) == 4
}

test "pins that are farther apart in the survey share the difference, on the plan and in strips" {
  tab = open_with_house(narrow_lot, plain_lot, along: "90", inward: "11")
  toggle_holds(tab, each(["A on 1", "D on 4"], ["D on 4", "A on 1"]))
  expect north_in(tab).ends_with(
    "It's 96.00 ft in the deed and 100.00 ft in the survey, so each corner is off by half the "
      + "difference."
  )

  expect apart_in(tab) == ["2.00", "2.00", "2.00", "2.00"]
  expect drawn(tab, ".outline.deed polyline") == [(2, 0), (2, 150), (98, 150), (98, 0), (2, 0)]
  expect tab.texts(css(".strip-list td:last-child")) == ["300 sq ft", "300 sq ft"]
  expect banner(tab) == decision(flagged, "9.00", "11.00")
}

// Two held corners that are farther apart in one description can't both be where they were.
const on_moved_corner =
  " The held corners are farther apart in one description, and only one may have "
    + "moved. The result isn't the same with the deed laid exactly on each."

// The deed is 4 feet shallower than the survey, and both ends of its west line are held.
fn open_shallow_lot(pairs: [Str]) -> BrowserTab {
  tab = open_with_three_distances(deed: shallow_lot)
  mark_lines(tab)
  set(tab, "Along it, ft", "30")
  toggle_holds(tab, pairs)
  tab
}

test "two pins don't clear a house that one of them flags" {
  tab = open_shallow_lot(each(["A on 1", "B on 2"], ["B on 2", "A on 1"]))
  expect banner_at(tab, "27") == [
    flagged,
    "The building is 25.00 ft from the deed's front line D–A, where 25.00 ft is needed. It's "
      + "27.00 ft from the survey's front line 4–1, where 25.00 ft is needed.{on_moved_corner}",
  ]

  expect distances_in(tab)[12..14] == ["D–A front", "25.00 ft"]
  expect tab.texts(css(".strip-list td:last-child")) == ["200 sq ft", "200 sq ft"]
  expect tab.count(css(".doubt")) == 0

  expect banner_at(tab, "28.99")[0] == flagged
  expect banner_at(tab, "29")[0] == cleared_for_three
  expect banner_at(tab, "24.99")[0] == too_close
}

test "either pin may have moved, though the deed runs the other way round and has a stake" {
  deed = "S 70° E 96\nN 20° E 75\nN 20° E 75\nN 70° W 96\nS 20° W 150"
  tab = open_with_house(deed, plain_lot, along: "50")
  toggle_holds(tab, ["A on 1", "B on 4"])
  expect north_in(tab).starts_with("The deed's north is 20°00' west of the survey's.")
  expect tab.texts(css(".strip-list td:nth-child(2), .strip-list td:last-child"))
    == ["Survey", "300 sq ft", "Survey", "300 sq ft"]
  expect banner_at(tab, "9.99")[0] == too_close and banner_at(tab, "14")[0] == cleared
  expect banner_at(tab, "13.99") == decision(flagged, "11.99", "13.99", then: on_moved_corner)
}

// The deed is 4 feet deeper. Laid on its rear pin, its front line is 26 feet from the house.
test "nor do they turn down a house that one of them would send to a surveyor" {
  tab = open_with_three_distances(deed: "N 154\nE 100\nS 154\nW 100")
  mark_lines(tab)
  toggle_holds(tab, ["A on 1", "B on 2"])
  expect banner_at(tab, "22")[0] == flagged and banner(tab)[1].ends_with(on_moved_corner)
  expect banner_at(tab, "20.99")[0] == too_close
}

// If the gap is between the pins, the deed turns about D and its east line comes 1.56 feet nearer.
test "the gap still counts while two corners are held" {
  tab = open_with_house(gapped_square, large_square, from: "3–4", along: "500")
  toggle_holds(tab, ["B on 2", "D on 4"])
  expect banner_at(tab, "14.99")[0] == flagged
  expect banner(tab)[1].ends_with("the building has to be 15.00 ft from them.")
  expect banner_at(tab, "16.55")[0] == flagged and banner_at(tab, "16.56")[0] == cleared
}

const on_turn = "may lie between the held corners, which would turn the deed. The result isn't the "
  + "same at that turn."

// The deed isn't turned at all if its third call should be S 1000. The house then crosses C–D at 55
// feet in, and is 9.15 feet from it at 42.
test "a house isn't cleared that's too close if the deed's gap is between the held corners" {
  survey = "N 1°09' E 1000\nE 100\nS 1°09' W 1000\nW 100"
  tab = open_with_house("N 1000\nE 100\nS 998\nW 100", survey, along: "900", inward: "55")
  toggle_holds(tab, ["A on 1", "D on 4"])
  expect north_in(tab).starts_with("The deed's north is 1°08'45\" east")
  for inward in ["55", "42"] {
    expect banner_at(tab, inward)[0] == flagged
    expect banner(tab)[1].ends_with("nearest. The deed's gap of 2.00 ft {on_turn}")
  }

  expect banner_at(tab, "39.16")[0] == flagged
  expect banner(tab)[1].contains(on_turn)
    and banner(tab)[1].ends_with("12.00 ft from them, in every position that fits.")
  expect banner_at(tab, "39.14")[0] == cleared and banner_at(tab, "35")[0] == cleared
}

// If the survey's third call should be S 1000, the deed lies 1°09' to the east of where it's drawn.
test "nor is one that's too close if the survey's gap is between them" {
  deed = "N 1°09' E 1000\nE 100\nS 1°09' W 1000\nW 100"
  tab = open_with_house(deed, "N 1000\nE 100\nS 998\nW 100", along: "900", inward: "20")
  tab.type("Survey must close to", "1 in 1,000")
  toggle_holds(tab, ["A on 1", "D on 4"])
  expect banner_at(tab, "20")[0] == flagged
  expect banner(tab)[1].ends_with("nearest. The survey's gap of 2.00 ft {on_turn}")
  expect banner_at(tab, "32")[0] == cleared
}

test "the reason names both wide gaps, since either may be between the held corners" {
  (deed, survey) = ("N 5280\nE 1320\nS 5275\nW 1320", "N 5280\nE 1320\nS 5281.2\nW 1320")
  tab = open_with_house(deed, survey, from: "3–4", along: "200")
  toggle_holds(tab, ["A on 1", "D on 4"])
  expect banner_at(tab, "16.2")[0] == cleared

  gaps = " The deed's gap of 5.00 ft or the survey's gap of 1.20 ft {on_turn} The deed's gap of "
    + "5.00 ft could be in any of its lines. The survey's gap of 1.20 ft could move the building, "
    + "which is placed from the survey. To be cleared, the building has to be 16.20 ft from the "
    + "deed's lines, in every position that fits."
  expect banner_at(tab, "16.19") == decision(flagged, "39.87", "16.19", then: gaps)
}

test "a moved corner and a wide gap both count" {
  tab = open_with_house("N 1320\nE 1314\nS 1320\nW 1310", large_square, along: "500")
  toggle_holds(tab, ["A on 1", "C on 3"])
  expect banner_at(tab, "18.22")[0] == cleared

  gap = " The deed's gap of 4.00 ft could be in any of its lines. To be cleared, the building has "
    + "to be 14.00 ft from them, in every position that fits."
  expect banner_at(tab, "18.21") == decision(flagged, "15.48", "18.21", then: on_moved_corner + gap)
}

test "two corners can be held on a deed that doesn't close, but that decides nothing" {
  tab = open_with_house(unclosed_lot, leaning_lot, along: "50", inward: "35")
  toggle_holds(tab, ["B on 2", "C on 3"])
  expect north_in(tab).starts_with("Both use the same north.")
  expect tab.texts(css(".gap.deed text")) == ["Deed gap 7.00 ft"]
  expect tab.texts(css(".legend > :has(.diamond)")) == ["Held: B on 2 and C on 3"]
  expect tab.count(css(".strip, .strip-list td, .ground")) == 0
  expect banner(tab)
    == [flagged, "The deed does not close, so the building can't be checked against it."]
}

test "the deed is drawn at the turn that its pins give, and turned back about their middle" {
  tab = open_with_calls(plain_lot, leaning_lot)
  toggle_holds(tab, ["C on 3", "D on 4"])
  expect drawn(tab, ".outline.deed polyline")[..4] == [(0, 3), (5, 153), (105, 150), (100, 0)]
  tab.click("Before turning")
  wait(1s)
  expect drawn(tab, ".outline.deed polyline")[..4] == [(3, 0), (3, 150), (103, 150), (103, 0)]
}

// As it's copied, the deed's corners D, E and F are 63 feet out, and have no partners.
test "a hold that's unpaired is set aside, and doesn't keep the clerk from holding another" {
  tab = open_tab("/")
  tab.click("Accept deed explanation 1")
  toggle_holds(tab, ["A on 5", "E on 3"])
  tab.click("Withdraw the deed's explanation")
  expect held_in(tab) == ["A and 5"] and north_in(tab).ends_with("corner A is on 5.")

  (pressed, left) = each(("", "A and 5, E and 3"), ("C on 1", "A and 5, C and 1"), ("A on 5", ""))
  if pressed != "" { toggle_holds(tab, [pressed]) }
  tab.click("Accept deed explanation 1")
  expect held_in(tab).join(", ") == left
}

test "two tabs can each hold a corner, and neither can then hold a third" {
  first = open_with_calls(plain_lot, leaning_lot)
  second = open_tab("/")
  toggle_holds(first, ["D on 4"])
  toggle_holds(second, ["A on 1"])
  for tab in [first, second] {
    expect held_in(tab) == ["A and 1", "D and 4"] and tab.is_disabled("Hold corner B on 2")
  }
}

// The deed begins at the northeast corner, so its letters aren't in step with the survey's numbers.
test "the plan marks each held corner on the survey, and its key names them" {
  tab = open_with_calls("S 150\nW 96\nN 150\nE 96", plain_lot)
  expect tab.count(css(".held-corner, .legend .diamond")) == 0

  toggle_holds(tab, ["D on 2", "B on 4"])
  expect tab.count(css(".held-corner")) == 2
  expect anchored(tab, ".held-corner:has(+ .held-corner)") == (100, 0)
  expect anchored(tab, ".held-corner + .held-corner") == (0, 150)
  expect tab.texts(css(".legend > :has(.diamond)")) == ["Held: B on 4 and D on 2"]

  toggle_holds(tab, ["B on 4"])
  expect anchored(tab, ".held-corner") == (0, 150)
  expect tab.texts(css(".legend > :has(.diamond)")) == ["Held: D on 2"]
}

test "the printed sheet marks and names both pairs" {
  tab = open_leaning_lot()
  toggle_holds(tab, ["A on 1", "D on 4"])
  tab.reload()
  tab.set_printing(true)
  for part in [".held-corner:has(+ .held-corner)", ".held-corner + .held-corner", ".diamond"] {
    expect tab.is_visible(css(part))
  }

  expect tab.is_visible("Held: A on 1 and D on 4") and tab.is_visible(css(".north-finding"))
  expect north_in(tab).contains("A on 1 and D on 4")
}

const saved_calls = `[{"azimuth":7200,"length":120000},{"azimuth":324000,"length":120000},`
  + `{"azimuth":655200,"length":120000},{"azimuth":972000,"length":120000}]`

// The page wrote this while only one corner could be held.
const saved_with_one_hold = `{"stet_version":2,"lot":{"stet_version":2,"name":"",`
  + `"deed":{"text":"N 120\nE 120\nS 120\nW 120","standard":1000},`
  + `"survey":{"text":"N 2 E 120\nE 120\nS 2 W 120\nW 120","standard":10000},`
  + `"held":{"deed":1,"survey":1},`
  + `"building":{"width":40,"depth":30,"line":0,"along":42.1,"inward":45,"skew":0,"placed_on":`
  + saved_calls
  + `},"required":{"front":25.00,"side":10.00,"rear":30.00},"marks":{"made_on":`
  + saved_calls
  + `,"kinds":["side","rear","side","front"]}},`
  + `"last_typed":[["front",25.00],["side",10.00],["rear",30.00]]}`

test "a lot that was saved with one corner held opens as it did" {
  tab = open_tab("/")
  tab.store(:local, "lot", saved_with_one_hold)
  tab.reload()
  expect held_in(tab) == ["B and 2"]
  expect tab.texts(css(".north-finding"))
    == ["Both use the same north. The deed's line D–A runs the way of 4–1, and corner B is on 2."]
  expect banner(tab) == [
    cleared_for_three,
    "The building is 39.44 ft from the deed's rear line B–C, where 30.00 ft is needed. It's "
      + "39.44 ft from the survey's rear line 2–3, where 30.00 ft is needed.",
  ]
}
