// A pasted deed is read as it was written, or else refused.
import test_tabs { BrowserTab, css }
import ./page_helpers { open_with_calls, undecided }

with test_tabs

const survey = "N 10° E 120\nS 80° E 80\nS 10° W 120\nN 80° W 80"

const sound_deed = """
  Beginning at a stone;
  thence N 10° E 120 feet;
  thence S 80° E 80 feet;
  thence S 10° W 120 feet;
  thence N 80° W 80 feet to the beginning
  """

// Replaces some of the sound deed's lines, which count from 1.
fn deed_with(changes: [(Int, Str)]) -> Text {
  var lines = sound_deed.lines().map(line => Text(line))
  for (number, line) in changes { lines[number - 1] = line }
  lines.join("\n")
}

fn expect_refusal(tab: BrowserTab, passage: Str, line: Int, advice: Str) {
  expect tab.texts(css(".closure.is-unreadable"))
    == ["Can't read “{passage}” on line {line}. {advice}"]

  // An unconfirmed building would have no decision either.
  if tab.is_visible("Confirm its place") { tab.click("Confirm its place") }
  expect tab.texts(css(".verdict h2")) == [undecided]
  expect tab.count(css(".strip, .strip-list td, .explanation, .verdict-on-slips")) == 0
}

fn expect_same_lot(tab: BrowserTab) {
  expect tab.texts(css(".deed .closure"))
    == ["Closes with a gap of under 0.01 ft. Its 4 calls enclose 9,600 sq ft."]
  expect tab.texts(css(".strip-list p"))
    == ["None. Both describe the same land, to within 0.10 ft."]
}

const on_lengths = "It has a second length, or a figure that isn't part of its distance. "
  + "Leave only the line's whole length."

test "side lines that run on past a pin give no strip, in the deed or in the survey" {
  north = "N 10° E 100 feet to an iron pin and continuing 20 feet to the brook"
  south = "S 10° W 100 feet to an iron pin and continuing 20 feet to the road"
  text = deed_with([(2, "thence {north};"), (4, "thence {south};")])
  tab = if each(true, false) {
    open_with_calls(text, survey)
  } else {
    open_with_calls(sound_deed, text)
  }

  expect_refusal(tab, north, 2, on_lengths)
}

test "a call whose whole length comes second is refused until it's retyped" {
  call = each(
    "N 10° E 100 feet to an iron pin, in all 120 feet",
    "N 10° E along the 50 foot right of way to an iron pin, a distance of 120 feet",
  )
  tab = open_with_calls(deed_with([(2, "thence {call};")]), survey)
  expect_refusal(tab, call, 2, on_lengths)
  tab.type("Deed calls", sound_deed)
  expect_same_lot(tab)
}

test "a corner's place, a marker's size, a distance in parts and an area are all read" {
  first_call = "THENCE North 10 degrees 00 minutes East, along the west line of Lot 7, "
    + "a distance of 120.00 feet to a 1/2 inch iron rod;"
  deed = deed_with([
    (1, "Beginning at a point 20 feet north of the barn;"),
    (2, first_call),
    (4, "thence S 10° W 1 chain 54 feet to a 5/8\" rebar;"),
    (5, "thence N 80° W 80 feet to the point of beginning, containing 9,600 square feet"),
  ])
  expect_same_lot(open_with_calls(deed, survey))
}

test "a direction isn't taken for its last word" {
  call = "{each("North ten degrees East", "north-east", "N.E.", "N by E")} 120 feet"
  advice = "Its direction may be more than one word. Write the angle in figures, such as N 10° E, "
    + "or put “due” before a plain north, south, east or west."
  expect_refusal(open_with_calls(deed_with([(2, "thence {call};")]), survey), call, 2, advice)
}

test "a first call in the opening remark is refused until it follows “thence”" {
  rest = "120 feet; thence east 80 feet; thence south 120 feet; thence west 80 feet"
  opening = "Beginning at a stone and running {each("north", "northerly")}"
  advice = "It has a direction in it. Put “thence” before that if it's a call, or take it out."
  tab = open_with_calls("{opening} {rest}", survey)
  expect_refusal(tab, "{opening} 120 feet", 1, advice)
  tab.type("Deed calls", "Beginning at a stone and running thence north {rest}")
  expect_same_lot(tab)
}

test "the way to the lot is refused until it's taken out" {
  call = "S 2° E 660 feet to {each("the point", "an iron pin at the true place")} of beginning"
  advice = "It mentions the point of beginning, and another call follows. "
    + "Take out the calls that aren't this lot's boundary, or that mention if they all are."
  tab = open_with_calls(
    deed_with([(1, "Commencing at the section corner;\nthence {call};")]),
    survey,
  )
  expect_refusal(tab, call, 2, advice)
  tab.type("Deed calls", deed_with([(1, "Commencing at the section corner;")]))
  expect_same_lot(tab)
}

test "a due heading can follow a compass word, and the last call can name the point of beginning" {
  deed =
    "Commencing at a stone; thence north 120 feet; thence along the north line due east 80 feet; "
      + "thence south 120 feet; thence west 80 feet to the point of beginning; containing 0.22 acres"
  tab = open_with_calls(deed, survey)
  expect_same_lot(tab)
  expect tab.has_text(css(".north-finding"), "The deed's north is 10°00' east of the survey's.")
}

test "a figure isn't read without its fraction, or without a letter that was typed for a digit" {
  on_angle = "An angle has to be in figures such as 45°30' or 45½°. "
    + "It can be 90° at most, with under 60 minutes and 60 seconds."
  on_distance = "A distance has to be in figures such as 120.5 or 120½. "
    + "It has to be more than zero, and no more than a million feet."
  (call, advice) = each(
    ("N 10° E 1⅞ chains", on_distance),
    ("N 10° E l20 feet", on_distance),
    ("N 10° 1/2 E 120 feet", on_angle),
    ("N 10 5/8 E 120 feet", on_angle),
  )
  expect_refusal(open_with_calls(deed_with([(2, "thence {call};")]), survey), call, 2, advice)
}

test "a distance isn't read without the part that's in words" {
  call = "N 10° E {each("7 rods and a quarter to a stone", "one hundred and 20 feet")}"
  expect_refusal(open_with_calls(deed_with([(2, "thence {call};")]), survey), call, 2, on_lengths)
}

test "a call with no distance doesn't get an alley's width, or a street's name, for one" {
  call = "N 80° W along {each("a 16 foot alley", "3rd Street")} to the beginning"
  expect_refusal(open_with_calls(deed_with([(5, "thence {call}")]), survey), call, 5, on_lengths)
}

// A surveyor writes (M) after a figure that was measured, and (R) after one from the record.
test "a survey's measured distances aren't taken for meters" {
  advice = "It needs a distance after its direction, such as 120.5 ft or 3 chains 20 links."
  tab = open_with_calls(sound_deed, "{survey}\n".replace("\n", " (M)\n"))
  expect_refusal(tab, "N 10° E 120 (M)", 1, advice)
  tab.type("Survey calls", "{survey}\n".replace("\n", "' (M)\n"))
  expect_same_lot(tab)
}

test "a direction that's given from due north isn't drawn due north" {
  call = "10° east of due north 120 feet"
  advice = "Its direction may be more than one word. Write the angle in figures, such as N 10° E, "
    + "or put “due” before a plain north, south, east or west."
  expect_refusal(open_with_calls(deed_with([(2, "thence {call};")]), survey), call, 2, advice)
}

test "a curve isn't drawn as its chord" {
  call =
    each("R=250.00' L=121.18' CH=N 10° E 120.00'", "by the curved road, chord N 10° E 120 feet")
  advice = "Curves can't be read. Enter it as several short, straight calls."
  expect_refusal(open_with_calls(sound_deed, survey.replace("N 10° E 120", call)), call, 1, advice)
}
