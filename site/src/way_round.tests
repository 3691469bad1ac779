// The deed isn't laid upside down or sideways.
import test_tabs { css }
import ./page_helpers {
  banner, flagged, north_in, open_with_calls, open_with_house, set, toggle_holds,
}

with test_tabs

const pinned_on_east = "N 150\nE 100\nS 75\nS 75\nW 100"

test "a stake on one side of the deed isn't laid on a pin on the other side of the survey" {
  tab = open_with_house(
    "N 75\nN 75\nE 97\nS 1°09' E 150.03\nW 100",
    pinned_on_east,
    from: "2–3",
    along: "49",
    inward: "11",
  )
  expect north_in(tab).starts_with("Both use the same north.")
  expect tab.texts(css(".totals"))
    == ["In all, 0 sq ft is only in the deed, and 224 sq ft only in the survey."]
  expect tab.texts(css(".strip-list td"))[2].starts_with("3–4")
  expect banner(tab)[0] == flagged and banner(tab)[1].contains("8.21 ft from the deed's nearest")
  expect not tab.is_disabled("Hold corner A on 1")
}

test "nor is it when both describe the same land" {
  tab = open_with_calls("N 75\nN 75\nE 100\nS 150\nW 100", pinned_on_east)
  expect north_in(tab).starts_with("Both use the same north.")
  expect tab.has_text(css(".strip-list p"), "Both describe the same land")
}

test "a deed whose north just means away from the street isn't laid sideways" {
  survey = "N 70° E 150\nS 20° E 100\nS 70° W 150\nN 20° W 100"
  tab = open_with_house("N 146\nE 95\nS 146\nW 95", survey, along: "66", inward: "12")
  set(tab, "Width, ft", "18")
  expect north_in(tab).starts_with("The deed's north is 70°00' east")
  expect tab.texts(css(".totals"))
    == ["In all, 0 sq ft is only in the deed, and 1,130 sq ft only in the survey."]
  expect banner(tab)[0] == flagged

  toggle_holds(tab, ["A on 1"])
  expect north_in(tab).starts_with("The deed's north is 70°00' east")
}

test "nor is one that's nearly square" {
  deed = "N 66°30' E 116.6\nS 29°00' E 105.9\nS 62°30' W 133.1\nN 20°30' W 115.0"
  survey = "N 3°28'37\" E 115.01\nN 85°53' E 104.68\nS 0°02'01\" W 135.46\nN 83°16' W 112.08"
  tab = open_with_house(deed, survey, from: "3–4", along: "40", inward: "10")
  expect ["62", "63"].any(it => north_in(tab).starts_with("The deed's north is {it}°"))
  expect north_in(tab).contains("west of the survey's") and banner(tab)[0] == flagged
}
