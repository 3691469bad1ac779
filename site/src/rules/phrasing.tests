// Writes out calls in the phrases that deeds use. Each test knows what it wrote, and so whether
// the reader has to give that call back or refuse it.
import ./course { degree, foot }
import ./reading { Problem, read_call }

fn pick(choices: [Str], choice: u16) -> Text { choices[Int(choice) % choices.size] }

const directions = ["N 10° E", "South 80 degrees 15 minutes West", "S 2-30-15 E", "due north"]

// Each is 120 feet.
const distances = [
  "120 feet",
  "120.00'",
  "forty yards (40 yds)",
  "1 chain 54 feet",
  "7 rods, 4 ft and 6 in",
]

const lengths = [
  "20 feet", "20.5'", "1,200 ft.", "6 m", "2½ rods", "1 rod", "1 chain", "3 chains 20 links",
  "4 poles", "7 yards", "2 feet 6 inches", "twenty feet", "one hundred links", "half a rod",
]

// These have figures and the names of units in them, but no length.
const ways = ["", "along Four Mile Road", "by Lot 7 in Block 2", "along Route 9 Rd, a distance of"]

const ends = [
  "to a stone",
  "to a 1/2 inch iron rod",
  "to a 5/8\" rebar and 2\" cap",
  "to 3/4 in. pipe found",
  "to a blazed 24 inch sycamore",
  "to an oak 30 inches in diameter",
  "to a 4\" x 4\" monument",
  "to an iron pipe (1\")",
  "to a one-half inch rod",
  "to a #5 rod",
  "to a No. 4 rod",
  "to a pole",
  "to a chain link fence",
  "to corner 3",
  "to the parking area",
  "to the west line of 23rd Avenue",
  "to 8 Mile Road",
  "to Tract 2's fence",
  "to a 2 inch outside diameter pipe",
  "to Lot 1 in North Hills",
  "to Lot 7's corner",
  "to Section 12 in Township 3",
  "to a wall at 89°30'15\" from the last",
  "to the road and continuing to a 1 inch pipe",
]

const areas = [
  "",
  ", containing 9,600 square feet",
  ", being 9600 sq. ft.",
  ", containing in all 0.22 acres",
  ", containing about 35 rods",
  ", an area of 35 rods",
  ", in all 2 acres 3 roods and 20 perches",
  " (892 m²)",
]

// Each puts a length where its underscore is.
const further_ways = ["along a road _ wide,", "along the highway _ and along the brook"]

const further_ends = [
  "and continuing _ to the brook", ", in all _", ", a distance of _", "to a point _ from the road",
  "and along the highway _", "to the corner of said lot, _ in all", "(or _ by the old deed)",
]

data Phrasing { direction: u16, way: u16, distance: u16, end: u16, area: u16 }

fn Phrasing.parts(self) -> List<Text> {
  [
    pick(directions, @direction),
    pick(ways, @way),
    pick(distances, @distance),
    pick(ends, @end),
    pick(areas, @area),
  ]
}

test "a call with one length is read as that long" (phrasing: Phrasing) {
  expect read_call(phrasing.parts().join(" "))?.course.length == 120 * foot
}

test "a call with a second length is refused" (phrasing: Phrasing, phrase: u16, length: u16) {
  var parts = phrasing.parts()
  at = each(1..=5)
  further = if at <= 2 { pick(further_ways, phrase) } else { pick(further_ends, phrase) }
  parts.insert(at, further.replace("_", pick(lengths, length)))
  expect read_call(parts.join(" ")) fails Problem.two_distances
}

test "whatever a line runs on by is a second length" (phrasing: Phrasing) {
  further =
    each("and continuing _ to the brook", ", in all _", "and _ further", ", a distance of _")
  length = each("6 inches", "6\"", "20", "a rod", "12 varas", "1/4 mile")
  var parts = phrasing.parts()
  parts.insert(4, further.replace("_", length))
  expect read_call(parts.join(" ")) fails Problem.two_distances
}

test "a length that's run before the direction isn't dropped" (phrasing: Phrasing, length: u16) {
  (call, first) = (phrasing.parts().join(" "), pick(lengths, length))
  expect read_call("{first} to a pin and continuing {call}") fails Problem.two_distances
  expect read_call("{first} {call}") fails Problem.two_distances
  expect read_call("from a pin {first} from the road, {call}") == read_call(call)
  expect read_call("running {first} from the road, {call}") == read_call(call)
}

const compass_words = [
  "north", "South", "EAST", "west", "N", "s", "E.", "W", "northeast", "SW", "NNE", "northerly",
  "southwesterly", "westward",
]

const joints = [" ", "-", ".", " by ", " ten degrees ", " half a point ", " line of the road, "]

test "a lone heading is read only if it's the whole direction" (
  word: u16,
  joint: u16,
  length: u16,
) {
  (heading, degrees) = each(("north", 0), ("E", 90), ("S.", 180), ("West", 270))
  rest = "{heading}{each(" ", ", a distance of ")}{length % 500 + 1} feet"
  lead = pick(compass_words, word) + pick(joints, joint)
  expect read_call(lead + rest) fails Problem.part_direction
  expect read_call("{lead}due {rest}")?.course.azimuth == degrees * degree

  other_lead = each("", "by Smith's new wall ", "along Weston Road ", "on the northern line ")
  expect read_call(other_lead + rest)?.course.azimuth == degrees * degree
}

test "a heading that's marked due is read only if the direction ends there" (way: u16) {
  rest = "{pick(["along the road", "beside the wall, a distance of"], way)} 120 feet"
  more = each("-east", ".E.", " west", " by east", " northeast", " ten degrees East")
  expect read_call("due north{more} {rest}") fails Problem.part_direction

  aside =
    each("", ", west of the barn,", " by West Street", " along the east line", " by east line")
  expect read_call("due north{aside} {rest}")?.text() == "due north 120 ft"
}

test "a marker's size isn't added to the line" {
  inches = each("2 inch", "1/2 inch", "2 in.", "2\"")
  marker = each("pipe", "iron pin found", "rebar", "oak")
  expect read_call("N 10 E 120 feet, {inches} {marker}") fails Problem.two_distances
  expect read_call("N 10 E 120 feet to a {inches} {marker}")?.course.length == 120 * foot
}

test "a distance keeps its own inches" {
  inches = each("6 inches", "6 inch", "6 in.", "6\"")
  rest = each("", "to a pipe", "along the road", "more or less", "by the wall to an oak")
  expect read_call("N 10 E 120 feet {inches} {rest}")?.course.length == 120_500
}

const corners = [
  "a stone",
  "a point 20 feet north of the barn",
  "a point due north of the barn, 20 feet from the road",
  "a point 20 feet north, 30 feet east of the barn",
  "a point 20 feet due north and 30 feet due east of the barn",
  "a pin on the north side of Mill Road, 200 feet from Elm",
  "a pin on the road leading north to Salem, 200 feet from Elm",
  "a pin on the westerly line of a 50 foot street",
  "the NW corner of the south 50 feet of Lot 7",
  "a pin on North 3rd Street",
  "a pin on West 42nd Street, 100 feet from the corner",
  "the corner of the NE 1/4",
  "the corner of the N 1/2",
  "the corner of the N1/3",
  "a wall running by a 1/2 inch pipe",
]

// Each puts a length where its underscore is.
const first_calls = [
  "and running north _", ", east _ to a pin", "and going southerly _", "and N.E. _",
  "then due west beside the wall _", "then south along the road _", "then W a distance of _",
  "and North ten degrees East _", "and N 10° E _", "then in a northerly direction _",
  "then north to a pin, _",
]

const runs = ["and running _", "and runs along the road _ to a pin", "and from there run _ north"]

test "an opening remark is skipped only if it has no call in it" (
  corner: u16,
  call: u16,
  length: u16,
) {
  remark = "{each("Beginning", "COMMENCING")} at {pick(corners, corner)}"
  expect read_call(remark) is none

  first_call = pick(first_calls, call).replace("_", pick(lengths, length))
  expect read_call("{remark} {first_call}") fails Problem.remark_has_call
  expect read_call("{remark} then north 120") fails Problem.remark_has_call
  expect read_call("{remark} then due north by the road 120") fails Problem.remark_has_call
  run = pick(runs, call).replace("_", pick(lengths, length))
  expect read_call("{remark} {run}") fails Problem.remark_has_run
}

test "no order of a deed's words makes the reader panic" (choices: List<u16>) {
  phrases = (ends[..] + areas + further_ends + corners + first_calls + lengths).join(" ")
  words = phrases.split_text(" ")
  text = choices.map(choice => pick(words, choice)).join(" ")
  _ = read_call(each("N 10 E 5 ft to {text}", "{text} N 10 E 5 ft", "Beginning {text}")) catch _ {
    none
  }
}

// Each is a way to write a part of something, with the share that it stands for.
const fractions = [
  ("½", 0.5),
  (" 1/2", 0.5),
  ("-3/4", 0.75),
  ("\u{a0}1/4", 0.25),
  (" 1\u{2044}2", 0.5),
  ("⅓", 1.0 / 3.0),
  (" ⅔", 2.0 / 3.0),
  ("⅛", 0.125),
  ("⅞", 0.875),
  ("⅕", 0.2),
  (" 5/8", 0.625),
  (" 1/3", 1.0 / 3.0),
  (" 25/100", 0.25),
  (".25", 0.25),
  ("²⁵", 0.25),
  ("⁵⁰", 0.5),
  ("⁰⁵", 0.05),
]

// It has to be refused, or else read as this many degrees east of north and this many feet.
fn expect_true_or_refused(text: Str, degrees: F64, feet: F64) {
  call = (read_call(text) catch _ { return }) else panic("it was read as a remark")
  expect (F64(call.course.azimuth) / F64(degree)).is_near(degrees, 0.001)
  expect call.course.feet().is_near(feet, 0.001)
}

test "a fraction counts for what it says, or its call is refused" (number: u8) {
  (fraction, share) = each(fractions)
  whole = number % 89 + 1
  for angle in ["{whole}{fraction}°", "{whole}{fraction}", "{whole}°{fraction}"] {
    expect_true_or_refused("N {angle} E 120 feet", F64(whole) + share, 120.0)
  }

  for distance in ["{whole}{fraction} chains", "{whole} chains{fraction}"] {
    expect_true_or_refused("N 10 E {distance} to a stone", 10.0, (F64(whole) + share) * 66.0)
  }
}

test "a figure is read whole or refused, whatever its first character is" {
  (figure, feet) = each(
    ("l20", 120.0),
    ("I20", 120.0),
    ("ll5", 115.0),
    ("lO5", 105.0),
    ("l.5", 1.5),
    ("O.5", 0.5),
    ("(.5", 0.5),
    (",.5", 0.5),
    ("=.5", 0.5),
  )
  expect_true_or_refused("N 10 E {figure} feet", 10.0, feet)
}

test "a fraction in a marker's size, and a raised zero for degrees, don't stop a call" {
  call = each("N 10° E 120 ft to a ⅝\" rebar", "N 10⁰00' E 120 ft", "L1 N.10.E.120 ft to a 3/8 pin")
  expect read_call(call)?.course == read_call("N 10 E 120")?.course
}

const shares = [
  "a half", "a quarter", "three quarters", "one-third", "two thirds", "three fourths", "an eighth",
  "six tenths", "fifty hundredths", "twenty",
]

test "words that add to a distance aren't dropped" (phrasing: Phrasing) {
  var parts = phrasing.parts()
  parts.insert(3, "{each("and", ", plus")} {each(shares)}")
  expect read_call(parts.join(" ")) fails Problem.two_distances
}

test "words before a figure are only passed over if they don't add to it" {
  added = each("one hundred 20", "one hundred and 20", "a hundred and 5", "two thousand and 120")
  expect read_call("N 10 E {added} feet") fails Problem.two_distances

  spelled = each("one hundred (100)", "one thousand (1,000)", "one hundred and twenty (120)")
  expect read_call("N 10 E {spelled} feet") is not none
}

// Each has a figure that isn't how far the line goes.
const landmarks = [
  "along a 16 foot alley",
  "along the 50' right of way",
  "by said 20 ft. lane",
  "along 3rd Street",
  "along a road 2 rods wide",
  "along an alley 16 feet in width",
  "along Tract 2",
  "along Section 12",
  "parallel with and 30 feet from the road",
  "at a distance of 30 feet from the road",
  "on a line 30 feet north of the wall",
  "along the north 50 feet of Lot 7",
  "along 33 foot easement",
]

test "a call that gives no distance is refused, whatever else it measures" (phrasing: Phrasing) {
  var parts = phrasing.parts()
  parts[2] = each(landmarks)
  expect read_call(parts.join(" ")) fails _
}

test "a piece of land or a street isn't a call" {
  expect read_call(each("the East 50 feet of Lot 7", "along East 3rd Street to a pin")) fails _
}

test "a note after a figure isn't its unit" {
  note = each("(M)", "(R)", "(D)", "(C)", "m/l", "M/L")
  expect read_call("N 10 E 120.00 {note} to a pin") fails Problem.no_distance
  expect read_call("N 10 E 120.00' {note} to a pin")?.course.length == 120 * foot
}

test "a due heading is read only if the line isn't turned from it" (word: u16) {
  side = pick(compass_words, word)
  swing = each("5° {side}", "ten degrees {side}", "a little {side}", "5°", "2°30'", "five degrees")
  link = each("of", "from", "off", "of a")
  expect read_call("{swing} {link} due north 120 feet") fails Problem.part_direction

  aside = each("along the {side} line", "{side} of the barn,", "from a pin", "on a course of")
  expect read_call("{aside} due north 120 feet")?.text() == "due north 120 ft"
}

test "a call that tells of a curve in any of the usual ways is refused" (phrasing: Phrasing) {
  var parts = phrasing.parts()
  bend = each(
    "along a curve",
    "along two curves",
    "by the curved wall",
    "curving to the right",
    "along a line concave to the east",
    "on an arc",
    "with a radius",
    "by a chord of",
    "R=250.00'",
    "Rad = 250'",
    "CH=",
    "CB =",
    "CHD=",
    "(CH)",
  )
  parts.insert(each(0, 1, 3), bend)
  expect read_call(parts.join(" ")) fails Problem.curve
}

test "a straight call isn't taken for a curve" {
  call =
    each("T 3 N, R 5, N 10 E 120 ft", "dir=N 10 E 120 ft", "N 10 E 120 ft to a point of curvature")
  expect read_call(call)?.course.length == 120 * foot
}
