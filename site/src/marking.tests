// The clerk marks each survey line, and the marks belong to the calls that they were made on.
import test_tabs { BrowserTab, css, open_tab }
import ./page_helpers {
  anchored, banner, cleared, mark_lines, open_with_three_distances, set_all_round, undecided,
}
import ./rules/sample_lots { plain_lot }

with test_tabs

const reordered = "E 100\nS 150\nW 100\nN 150"
const usual: List<Text> = ["Side", "Rear", "Side", "Front"]

const no_front = "No line is marked as a front."
const none_marked = "Not yet marked as front, side or rear: 1–2, 2–3, 3–4, 4–1. {no_front}"

fn marks_in(tab: BrowserTab) -> List<Text> { tab.texts(css(".line-kinds [aria-pressed=true]")) }

test "what isn't marked is named, on the screen and on paper" {
  tab = open_with_three_distances()
  expect marks_in(tab).is_empty() and banner(tab) == [undecided, none_marked]
  expect tab.texts(css(".required .alert")) == [none_marked]

  tab.click("Mark 2–3 as front")
  tab.set_printing(true)
  expect banner(tab) == [undecided, "Not yet marked as front, side or rear: 1–2, 3–4, 4–1."]
  expect tab.is_visible(css(".verdict p")) and tab.count(css(".clearances, .dimension")) == 0
  expect tab.texts(css(".kinds li"))
    == ["Front: 25.00 ft, from 2–3", "Side: 10.00 ft", "Rear: 30.00 ft"]
}

test "marking the rest as sides leaves the others alone, and a mark can be changed" {
  tab = open_with_three_distances()
  tab.click("Mark 2–3 as rear")
  tab.click("Mark the rest as sides")
  expect marks_in(tab) == ["Side", "Rear", "Side", "Side"]
  expect banner(tab) == [undecided, no_front] and tab.is_disabled("Mark the rest as sides")

  tab.click("Mark 4–1 as front")
  expect marks_in(tab) == usual and tab.count(css(".required .alert")) == 0
}

test "the plan labels each marked line, however short, on a phone and on paper too" {
  tab = open_with_three_distances(survey: "N 150\nE 100\nS 150\nW 98\nW 2", from: "4–5")
  expect tab.count(css(".kind-label")) == 0
  tab.click("Mark 2–3 as rear")
  expect tab.texts(css(".kind-label")) == ["Rear"] and anchored(tab, ".kind-label") == (50, 150)

  tab.click("Mark 5–1 as front")
  tab.click("Mark the rest as sides")
  if each(true, false) { tab.resize(360, 800) } else { tab.set_printing(true) }
  expect tab.texts(css(".kind-label")) == ["Side", "Rear", "Side", "Side", "Front"]
  expect tab.is_visible(css(".kind-label text", text: "Front"))
}

test "no mark is asked for while the three distances are equal" {
  tab = open_with_three_distances()
  set_all_round(tab, "10")
  expect banner(tab)[0] == cleared and tab.count(css(".required .alert")) == 0
}

test "the marks outlast rewording, and come back with their calls" {
  tab = open_with_three_distances()
  mark_lines(tab)
  tab.type("Survey calls", plain_lot.replace("N 150", "thence due north 150.00 feet to a pin"))
  expect marks_in(tab) == usual

  tab.type("Survey calls", reordered)
  expect marks_in(tab).is_empty() and banner(tab)[1].ends_with("“Proposed building”. {none_marked}")
  expect tab.count(css(".kind-label")) == 0
  tab.reload()
  tab.type("Survey calls", plain_lot)
  expect marks_in(tab) == usual
}

test "marks don't come back once a line of other calls has been marked" {
  tab = open_with_three_distances()
  mark_lines(tab)
  tab.type("Survey calls", reordered)
  (button, count) = each(("Mark 3–4 as front", 1), ("Mark the rest as sides", 4))
  tab.click(button)
  expect marks_in(tab).size == count
  tab.type("Survey calls", plain_lot)
  expect marks_in(tab).is_empty() and banner(tab) == [undecided, none_marked]
}

test "nothing that's done to the building, nor a reload, marks other calls or loses a mark" {
  tab = open_with_three_distances()
  mark_lines(tab)
  tab.type("Survey calls", reordered)
  tab.click("Confirm its place")
  expect banner(tab) == [undecided, none_marked]
  tab.click("Remove building")
  tab.click("Add a building")
  expect banner(tab) == [undecided, none_marked]
  tab.reload()
  expect banner(tab) == [undecided, none_marked]

  tab.type("Survey calls", plain_lot)
  tab.click("Confirm its place")
  tab.click("Remove building")
  expect marks_in(tab) == usual
}

test "the marks are for the calls as they were corrected" {
  tab = open_with_three_distances(survey: "N 150\nE 100\nS 105\nW 100")
  tab.click("Accept survey explanation 1")
  mark_lines(tab)
  expect marks_in(tab) == usual
  tab.click("Withdraw the survey's explanation")
  expect marks_in(tab).is_empty()
  tab.type("Survey calls", plain_lot)
  expect marks_in(tab) == usual
}

test "a new lot has no marks, even for the same calls" {
  tab = open_with_three_distances()
  mark_lines(tab)
  tab.click("New lot")
  tab.type("Survey calls", plain_lot)
  expect marks_in(tab).is_empty() and banner(tab)[1] == "Enter the deed's calls. {none_marked}"
}

test "two tabs keep each other's marks, and lose them together" {
  (first, second) = (open_with_three_distances(), open_tab("/"))
  first.click("Mark 4–1 as front")
  second.click("Mark 2–3 as rear")
  first.click("Mark the rest as sides")
  expect marks_in(first) == usual and marks_in(second) == usual
  second.type("Survey calls", reordered)
  expect marks_in(first).is_empty()
}
