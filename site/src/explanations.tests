import test_tabs { css, open_tab }
import ./page_helpers { drawn, open_with_calls }
import ./rules/sample_lots { plain_lot, unclosed_lot }

with test_tabs

test "the clerk accepts an explanation, and can withdraw it" {
  tab = open_tab("/")
  written = tab.value("Deed calls")
  expect tab.texts(css(".slip")) == ["Digits swapped in the distance, line C–D"]
  expect tab.texts(css(".change")) == ["S 84°15' E 192.3 ft → S 84°15' E 129.3 ft"]
  expect tab.texts(css(".evidence")) == [
    "The gap would be 0.06 ft (1 in 11,621), with 3 of 6 corners within a foot of the survey's.",
  ]

  tab.click("Accept deed explanation 1")
  expect tab.is_focused("Withdraw the deed's explanation")
  tab.reload()
  expect tab.texts(css(".deed .closure"))
    == ["Closes with a gap of 0.06 ft (1 in 11,621). Its 6 calls enclose 34,089 sq ft."]
  expect tab.texts(css(".evidence")) == ["As written, the gap is 62.97 ft (1 in 12)."]
  expect tab.value("Deed calls") == written

  tab.click("Withdraw the deed's explanation")
  expect tab.texts(css(".gap.failing text")) == ["Deed gap 62.97 ft"]
}

test "the second explanation can be the one that's accepted" {
  tab = open_with_calls("N 150\nE 100\nS 105\nW 100", plain_lot)
  expect tab.texts(css(".verdict-on-slips"))
    == ["Any of these would close it, and the first agrees best with the survey."]
  tab.click("Accept deed explanation 2")
  expect drawn(tab, ".outline.deed polyline") == [(0, 0), (0, 105), (100, 105), (100, 0), (0, 0)]
}

test "a survey is tested too, and no explanation is favored without a deed" {
  tab = open_with_calls("", "N 150\nE 100\nS 150\nE 100")
  expect tab.texts(css(".verdict-on-slips"))
    == ["Any of these would close it, and the figures can't tell which is right."]
  expect tab.texts(css(".survey .slip")).sorted()
    == ["Direction reversed, line 2–3", "Direction reversed, line 4–1"]
}

test "a survey's explanation is ranked by the deed, and is accepted and withdrawn by itself" {
  tab = open_with_calls("N 105\nE 100\nS 105\nW 100", "N 150\nE 100\nS 105\nW 100")
  expect tab.texts(css(".survey .evidence")) == [
    "The gap would be under 0.01 ft, with 4 of 4 corners within a foot of the deed's.",
    "The gap would be under 0.01 ft, with 2 of 4 corners within a foot of the deed's.",
  ]

  tab.click("Accept survey explanation 1")
  expect tab.texts(css(".survey .accepted .change")) == ["due north 150 ft → due north 105 ft"]
  expect tab.count(css(".closure.is-closed")) == 2

  tab.click("Withdraw the survey's explanation")
  expect tab.texts(css(".gap.failing text")) == ["Survey gap 45.00 ft"]
}

test "each kind of slip is called by its own name" {
  (first_call, name) = each(
    ("S 12°30' W 183.40", "Direction reversed"),
    ("S 12°30' E 183.40", "North and south mixed up"),
    ("N 12°30' W 183.40", "East and west mixed up"),
    ("N 21°30' E 183.40", "Digits swapped in the angle"),
  )

  rest = "S 71°15' E 124.70\nS 24°45' E 96.20\nS 31°10' W 112.50\nN 72°17' W 146.79"
  expect open_with_calls("{first_call}\n{rest}", "").texts(css(".slip")) == ["{name}, line A–B"]
}

test "changing a call sets its accepted explanation aside" {
  tab = open_with_calls("N 150\nE 100\nS 105\nW 100", plain_lot)
  tab.click("Accept deed explanation 1")
  expect tab.is_visible("Accepted")
  tab.type("Deed calls", unclosed_lot)
  expect not tab.is_visible("Accepted")
  expect tab.has_text(css(".verdict-on-slips"), "Check for a call that was left out.")
}

test "an accepted explanation is set aside while a passage is refused" {
  miscopied = "N 150\nE 100\nS 105\nW 100"
  tab = open_with_calls(miscopied, plain_lot)
  tab.click("Accept deed explanation 1")
  tab.type("Deed calls", "{miscopied}\nN.E. 20 feet")
  expect tab.count(css(".explanation, .caveat")) == 0
  tab.type("Deed calls", miscopied)
  expect tab.is_visible("Accepted")
}

// With both long sides at 192 feet, the same half foot would be within the standard.
test "slips that leave the gap as it was, and only make the lot bigger, aren't offered" {
  tab = open_with_calls("N 129\nE 80\nS 129\nW 80.5", "N 129\nE 80\nS 129\nW 80")
  expect tab.texts(css(".gap.failing text")) == ["Deed gap 0.50 ft"]
  expect tab.texts(css(".change")) == []
}
