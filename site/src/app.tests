import test_tabs { css, open_tab }
import ./page_helpers { open_with_calls }
import ./rules/sample_lots { crossed_lot }

with test_tabs

test "the first visit shows a deed that doesn't close, and a survey that does" {
  tab = open_tab("/")
  expect tab.texts(css(".closure")) == [
    "Does not close: after 6 calls, the gap is 62.97 ft (1 in 12).",
    "Closes with a gap of under 0.01 ft. Its 6 calls enclose 34,113 sq ft.",
  ]
}

test "a call that can't be read is named, with advice" {
  tab = open_tab("/")
  tab.type("Deed calls", "N 150\nE 100\nS 95 E 150")
  expect tab.texts(css(".deed .closure")) == [
    "Can't read “S 95 E 150” on line 3. An angle has to be in figures such as 45°30' or 45½°. It can be 90° at most, with under 60 minutes and 60 seconds.",
  ]
}

test "a looser standard lets a deed close, and its gap is still given" {
  tab = open_tab("/")
  tab.type("Deed calls", "N 150\nE 100\nS 150\nW 99.2")
  expect tab.texts(css(".deed .closure"))
    == ["Does not close: after 4 calls, the gap is 0.80 ft (1 in 624)."]
  tab.type("Deed must close to", "1 in 500")
  expect tab.texts(css(".deed .closure"))
    == ["Closes with a gap of 0.80 ft (1 in 624). Its 4 calls enclose 15,000 sq ft."]
}

test "a new lot holds its deed to 1 in 1,000 and its survey to 1 in 10,000, each by its own choice" {
  tab = open_tab("/")
  tab.click("New lot")
  expect tab.value("Deed must close to") == "1000" and tab.value("Survey must close to") == "10000"

  tab.type("Survey calls", "N 150\nE 100\nS 150\nW 99.2")
  expect tab.count(css(".survey .closure.is-open")) == 1
  tab.type("Survey must close to", "1 in 500")
  expect tab.count(css(".survey .closure.is-closed")) == 1
  expect tab.value("Deed must close to") == "1000"
}

test "an outline that crosses itself says so, and its gap is still given" {
  tab = open_tab("/")
  tab.type("Deed calls", crossed_lot)
  expect tab.texts(css(".deed .closure")) == [
    "Crosses or doubles back on itself, so it encloses no lot. The gap is 0.01 ft (1 in 49,999).",
  ]
}

test "what was entered is still there after a reload" {
  tab = open_tab("/")
  tab.type("Lot or applicant", "Ruiz")
  tab.type("Survey calls", "N 10")
  tab.reload()
  expect tab.value("Lot or applicant") == "Ruiz" and tab.value("Survey calls") == "N 10"
}

test "a gap that just misses the standard isn't written as meeting it" {
  tab = open_with_calls("N 149.9\nE 100.25\nS 149.9\nW 99.75", "")
  expect tab.texts(css(".deed .closure"))
    == ["Does not close: after 4 calls, the gap is 0.50 ft (1 in 999)."]
}
