import test_tabs { css, open_tab, wait }
import ./page_helpers { anchored, open_with_calls }
import ./rules/sample_lots { narrow_lot, plain_lot }

with test_tabs

test "the example has no strips until it closes, and then has one of each kind" {
  tab = open_tab("/")
  expect tab.has_text(css(".strip-list"), "once both outlines close")
  expect tab.count(css("path.strip")) == 0

  // S1 is 546 sq ft between E–F and 3–4. The rest is a wedge along 4–5, left by the deed's gap.
  tab.click("Accept deed explanation 1")
  expect tab.texts(css(".strip-list td")) == [
    "S1", "Survey", "3–4", "6.17 ft", "552 sq ft",
    "S2", "Deed", "5–6, 6–1", "5.50 ft", "527 sq ft",
  ]
  expect tab.texts(css(".totals, .within-gaps"))
    == ["In all, 527 sq ft is only in the deed, and 552 sq ft only in the survey."]
  expect tab.texts(css(".tag.survey")) == ["S1"] and tab.texts(css(".tag.deed")) == ["S2"]

  // The strips are measured from the aligned deed, so they'd be out of place on the other.
  tab.click("Before turning")
  wait(1s)
  expect tab.count(css("path.strip")) == 0
}

test "a different north alone is no difference in land" {
  tab = open_with_calls("S 10 E 150\nS 80 W 100\nN 10 W 150\nN 80 E 100", plain_lot)
  expect tab.texts(css(".strip-list p"))
    == ["None. Both describe the same land, to within 0.10 ft."]
}

test "a strip is drawn where it lies, and changes sides with the corner that's held" {
  // The lot is 568 units tall on the plan, so 4 feet is 15.15 units.
  tab = open_with_calls(narrow_lot, plain_lot)
  expect tab.texts(css(".strip-list td")) == ["S1", "Survey", "3–4", "4.00 ft", "600 sq ft"]
  expect tab.attribute(css("path.strip.survey"), "d")
    == "M574.19,644.00 589.33,644.00 589.33,76.00 574.19,76.00Z"
  expect anchored(tab, "#drawing > g:has(.tag)") == (98, 75)

  tab.click("Hold corner D on 4")
  expect tab.texts(css(".strip-list td"))[2] == "1–2"
}

test "a hairline is owned up to" {
  tab = open_with_calls("N 150\nE 99.96\nS 150\nW 99.96", plain_lot)
  expect tab.texts(css(".strip-list p"))[1]
    == "Hairlines under 0.10 ft wide aren't listed. They come to 6 sq ft."
}

test "a strip that the survey's own gap could account for says so" {
  tab = open_with_calls(plain_lot, "N 150\nE 100\nS 150\nW 99.7")
  tab.type("Survey must close to", "1 in 1,000")
  tab.type("Deed calls", "N 150\nE 100.2\nS 150\nW 100.2")
  expect tab.texts(css(".within-gaps"))[0].starts_with("S1 is no wider than the outlines' own gaps")
}

test "a driveway that only the deed has is as wide as it is, and not as it's long" {
  tab = open_with_calls("N 350\nE 100\nS 150\nW 80\nS 200\nW 20", plain_lot)
  expect tab.texts(css(".strip-list td")) == ["S1", "Deed", "4–1", "20.00 ft", "4,000 sq ft"]
}

test "a lane that the survey leaves out, right across the deed's land, isn't called a hairline" {
  tab = open_with_calls(
    "S 100\nE 100\nN 100\nW 100",
    "S 150\nE 100\nN 150\nW 40\nS 120\nW 20\nN 120\nW 40",
  )
  expect tab.texts(css(".strip-list td:nth-child(4)")).has("20.00 ft")
  expect tab.texts(css(".strip-list p"))
    == ["In all, 2,000 sq ft is only in the deed, and 4,600 sq ft only in the survey."]
}
