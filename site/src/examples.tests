import test_tabs { BrowserTab, css, open_tab }
import ./page_helpers {
  banner, banner_at, cleared, cleared_for_three, flagged, north_in, open_example, required_in,
  set_all_round, toggle_holds, undo_newest,
}
import ./rules/sample_lots { plain_lot }

with test_tabs

fn opened(name: Str) -> BrowserTab {
  tab = open_tab("/")
  open_example(tab, name)
  tab
}

test "the farm's reversed call is found, and then its barn is cleared" {
  tab = opened("Hartley farm")
  expect tab.texts(css(".change ins"))[0] == "S 66°00' W 4.40 chains"
  tab.click("Accept deed explanation 1")
  expect tab.has_text(css(".north-finding"), "2°30' west")
  expect tab.has_text(css(".within-gaps"), "S2 is no wider than the outlines' own gaps")
  expect tab.texts(css(".verdict h2")) == [cleared]
}

test "the town lot's verdict turns on which corner is held" {
  tab = opened("7 Mill Street")
  expect tab.has_text(css(".verdict p"), "depends on which corner is held")
  tab.click("Hold corner A on 1")
  expect tab.texts(css(".verdict h2")) == [cleared]
  tab.click("Hold corner A on 1")
  tab.click("Hold corner D on 4")
  expect tab.has_text(css(".verdict p"), "8.00 ft from the deed's nearest, and 12.00 ft from")
}

test "a call that was left out gets no explanation" {
  tab = opened("Quarry Road, lot 3")
  expect tab.texts(css(".gap.failing text")) == ["Deed gap 40.00 ft"]
  expect tab.has_text(css(".verdict-on-slips"), "left out. It would be about S 65°08' E 40.00 ft.")
  expect tab.texts(css(".verdict h2")) == [flagged]
}

test "the corner lot has two fronts, and its house meets the distances" {
  tab = opened("Elm and Vine Streets")
  expect required_in(tab) == ["25.00", "10.00", "30.00"]
  expect tab.texts(css(".kind-label")) == ["Front", "Rear", "Side", "Rear", "Side", "Front"]
  expect tab.texts(css(".verdict h2")) == [cleared_for_three]
}

test "the example in README.md runs as it's shown there" {
  tab = open_tab("/")
  tab.click("New lot")
  tab.type("Deed calls", "N 3° E 150 feet\nS 87° E 96 feet\nS 3° W 105 feet\nN 87° W 96 feet")
  tab.type("Survey calls", plain_lot)
  expect tab.texts(css(".deed .closure"))
    == ["Does not close: after 4 calls, the gap is 45.00 ft (1 in 9)."]
  expect tab.texts(css(".change ins"))[0] == "S 3° W 150 ft"

  tab.click("Accept deed explanation 1")
  expect north_in(tab).starts_with("The deed's north is 3°00' west of the survey's.")
  expect tab.texts(css(".strip-list td")) == ["S1", "Survey", "3–4", "4.00 ft", "600 sq ft"]

  set_all_round(tab, "10")
  tab.click("Add a building")
  expect banner_at(tab, "12") == [
    flagged,
    "Whether the building is 10.00 ft inside the deed's lines depends on which corner is held.",
  ]

  toggle_holds(tab, ["A on 1"])
  expect banner(tab) == [
    cleared,
    "The building must be 10.00 ft from each line. It's 12.00 ft from the deed's nearest, and "
      + "12.00 ft from the survey's nearest.",
  ]
}

test "a new lot keeps only the required distances" {
  tab = open_tab("/")
  tab.click("New lot")
  expect tab.value("Deed calls") == "" and tab.is_focused("Lot or applicant")
  expect tab.texts(css(".verdict p")) == ["Enter the deed's calls."]
  expect tab.count(css(".outline, .footprint")) == 0 and tab.is_disabled("Add a building")
  expect tab.has_text(css(".plan"), "Each call is drawn here")

  tab.type("Survey calls", plain_lot)
  tab.click("Add a building")
  expect required_in(tab) == ["15.00", "15.00", "15.00"]
}

test "Undo brings back the lot and what was accepted for it, even after a second click on New" {
  tab = open_tab("/")
  tab.click("Accept deed explanation 1")
  tab.click("New lot")
  tab.click("New lot")
  tab.click("Undo")
  expect tab.value("Lot or applicant") == "14 Orchard Lane" and tab.count(css(".accepted")) == 1
}

test "a deed that's pasted into a new lot isn't lost to a click on Undo" {
  tab = open_tab("/")
  tab.click("New lot")
  tab.paste("Deed calls", "N 150; E 100; S 150; W 100")
  tab.click("Undo")
  expect tab.value("Lot or applicant") == "14 Orchard Lane"
  expect tab.is_visible("Undo")
  tab.click("Undo")
  expect tab.value("Deed calls") == "N 150; E 100; S 150; W 100"
}

// Each step is taken on a lot that has just had work done on it.
test "whatever replaces a lot, the newest Undo brings it back" {
  tab = open_tab("/")
  tab.click("New lot")
  for name in ["Ruiz", "Okafor"] {
    tab.type("Lot or applicant", name)
    match each("new", "example", "undo") {
      "new" => tab.click("New lot")
      "undo" => undo_newest(tab)
      else => open_example(tab, "7 Mill Street")
    }

    expect tab.value("Lot or applicant") != name
    undo_newest(tab)
    expect tab.value("Lot or applicant") == name
  }
}
