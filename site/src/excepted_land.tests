// The page can't take land out of an outline, so a description that does is refused.
import test_tabs { BrowserTab, css }
import ./page_helpers { banner, cleared, open_with_house, undecided }
import ./rules/sample_lots { plain_lot }

with test_tabs

const three_calls = "due north 150 feet\ndue east 100 feet\ndue south 150 feet"
const last_call = "due west 100 feet to the point of beginning"

fn open_with_text(field: Str, text: Str) -> BrowserTab {
  tab = open_with_house(plain_lot, plain_lot, along: "50", inward: "12")
  tab.type(field, text)
  tab
}

test "a passage that excepts land is refused at its own line, in the deed or in the survey" {
  (before, passage, line) = each(
    ("", "{last_call}, except the west half thereof", 4),
    ("", "{last_call}, less that part taken for Elm Street", 4),
    ("{last_call}\n", "containing 15,000 square feet, excepting the west 10 feet thereof", 5),
    ("{last_call}\n", "excepting the west 10 feet thereof", 5),
  )

  tab = open_with_text(each("Deed calls", "Survey calls"), "{three_calls}\n{before}{passage}")
  expect tab.texts(css(".closure.is-unreadable")) == [
    "Can't read “{passage}” on line {line}. It leaves some land out. Enter the calls of the land "
      + "that's left.",
  ]

  expect banner(tab)[0] == undecided
  expect tab.count(css(".strip, .strip-list td, .ground")) == 0
  expect not tab.has_text(css(".strip-list"), "the same land")
}

test "“more or less” and an easement leave no land out" {
  calls = three_calls.replace("north 150 feet", "north 150 feet, more or less")
  tab = open_with_text("Deed calls", "{calls}\n{last_call}, subject to an easement for drains")
  expect tab.has_text(css(".strip-list p"), "Both describe the same land")
  expect banner(tab)[0] == cleared
}
