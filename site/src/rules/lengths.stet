// Tells the lengths in a passage from its other numbers: names, angles, areas and markers' sizes.
import ./call { Unit, length_units }
import ./tokens { Token, is_compass_word, is_figure, is_one_of, unit_at, word_at }

const number_words = "one two three four five six seven eight nine ten eleven twelve thirteen "
  + "fourteen fifteen sixteen seventeen eighteen nineteen twenty thirty forty fifty sixty seventy "
  + "eighty ninety hundred thousand half quarter quarters tenths hundredths"

const share_words = "third thirds fourth fourths fifth fifths sixth sixths eighth eighths tenth"

// No distance is read in these, but they're lengths all the same.
const other_units = "mile miles furlong furlongs vara varas paces km"

const area_units = "square sq sf acre acres ac rood roods hectare hectares ha"

// A number after one of these is how far the line goes.
const onward_words = "continue continues continuing run runs running extending then further "
  + "farther another additional plus all total distance"

const placing_words = "to into from of off along beyond past short back inside outside more"

// These can follow a distance, and none of them begins the name of a marker.
const linking_words =
  "to along by on with at across through over up down following crossing beside "
    + "parallel more and or being containing measured"

pub fn starts_length(tokens: [Token], at: Int) -> Bool {
  if word_at(tokens, at) == "a" {
    return has_unit_at(tokens, at + 1) and (is_run(tokens, at) or word_at(tokens, at - 1) == "half")
  }

  if not is_number(tokens, at) or is_name(tokens, at) or is_area(tokens, at) { return false }
  if not has_unit_at(tokens, at + 1) { return implies_length(tokens, at) }
  if is_restated(tokens, at) or is_in_angle(tokens, at) { return false }
  not may_describe(tokens, at) or is_run(tokens, at) or says_how_far(tokens, at)
}

// No unit comes next in "20 more feet" or "to a pin and 20 to the brook".
fn implies_length(tokens: [Token], at: Int) -> Bool {
  if is_one_of(tokens, at + 1, "more additional lineal linear") and has_unit_at(tokens, at + 2) {
    return true
  }

  is_added = word_at(tokens, at - 1) == "and" and not is_number(tokens, at - 2)
  is_figure(tokens, at) and (is_run(tokens, at) or (is_added and word_at(tokens, at + 1) == "to"))
}

// The length at `start..end` is only part of "one hundred and 20 feet" or "7 rods and a quarter".
pub fn goes_on_in_words(tokens: [Token], start: Int, end: Int) -> Bool {
  lead = if word_at(tokens, start - 1) == "and" { start - 2 } else { start - 1 }
  spelled = match word_at(tokens, lead) {
    some("hundred") => 100.0
    some("thousand") => 1000.0
    else => 0.0
  }

  if tokens[start] is :figure(figure) and figure.to_float() is some(number) and number < spelled {
    return true
  }

  var next = end + 1
  while is_one_of(tokens, next, "a an about") { next += 1 }
  is_one_of(tokens, end, "and plus")
    and (is_one_of(tokens, next, number_words) or is_one_of(tokens, next, share_words))
}

// It's just past the last of the length's parts, such as the inches of "2 feet 6 inches".
pub fn length_end(tokens: [Token], start: Int) -> Int {
  var end = if has_unit_at(tokens, start + 1) { start + 2 } else { start + 1 }
  while is_figure(tokens, end) and has_unit_at(tokens, end + 1) { end += 2 }
  end
}

// The words round this number say that the line goes that far, as in "continuing 20".
pub fn is_run(tokens: [Token], at: Int) -> Bool {
  lead = if is_one_of(tokens, at - 1, "of about") { at - 2 } else { at - 1 }
  is_one_of(tokens, lead, onward_words)
    or ends_run(tokens, at + 1)
    or (has_unit_at(tokens, at + 1) and ends_run(tokens, at + 2))
}

// The "in all" of "in all 2 acres" belongs to the number after it.
fn ends_run(tokens: [Token], at: Int) -> Bool {
  is_in_all = word_at(tokens, at) == "in" and word_at(tokens, at + 1) == "all"
  is_one_of(tokens, at, "further farther") or (is_in_all and not is_number(tokens, at + 2))
}

// "Lot 7 in Block 2" and "a No. 5 rod" have names, but "along the highway 20 feet" has a length.
pub fn is_name(tokens: [Token], at: Int) -> Bool {
  if not is_one_of(tokens, at - 1, "lot block parcel tract section route highway no") {
    return false
  }

  if word_at(tokens, at + 1) == "'" { return word_at(tokens, at + 2) == "s" }
  if is_one_of(tokens, at + 1, "rd rod pole chain link yard") {
    return tokens[at] is not :figure("1") | :word("one") and length_end(tokens, at) == at + 2
  }

  word_at(tokens, at + 1) == "in" or not has_unit_at(tokens, at + 1)
}

// The figure most likely belongs to the word after it, as in "120 feet, 2 inch pipe",
// "16 foot alley" or "3rd Street". Nobody writes "2 inches pipe".
pub fn describes_next_word(tokens: [Token], at: Int) -> Bool {
  is_one_of(tokens, at + 1, "inch in \" foot rd")
    and word_at(tokens, at + 2) is not none
    and not is_one_of(tokens, at + 2, linking_words)
}

// The length at `start..end` sizes or places something, as in "the 50' right of way", "30 feet from
// the road" or "the east 50 feet of Lot 7". The tokens are those after a call's direction, and a
// length that comes first among them is the line's own, wherever it's "from".
pub fn measures_something_else(tokens: [Token], start: Int, end: Int) -> Bool {
  if word_at(tokens, end) == "of" or is_one_of(tokens, start - 1, "a an the said") { return true }
  is_width = word_at(tokens, end) == "wide" or word_at(tokens, end + 1) == "width"
  is_offset = is_one_of(tokens, end, "from off distant")
    or (is_compass_word(tokens, end) and is_one_of(tokens, end + 1, "of from"))
  is_width or (start > 0 and is_offset)
}

// Old deeds leave out "square", as in "containing 35 rods" or "2 acres and 20 perches".
fn is_area(tokens: [Token], at: Int) -> Bool {
  if is_one_of(tokens, at + 1, area_units) { return true }
  var lead = at - 1
  while is_number(tokens, lead) or word_at(tokens, lead) == "and" { lead -= 1 }
  if is_unit(tokens, at + 1, :rods) and is_one_of(tokens, lead, "acre acres rood roods") {
    return true
  }

  if is_unit(tokens, at + 1, :feet) and is_unit(tokens, lead, :rods) {
    return is_area(tokens, lead - 1)
  }

  while is_one_of(tokens, lead, "about approximately of in all") { lead -= 1 }
  is_one_of(tokens, lead, "containing contains")
    or (word_at(tokens, lead) == "area" and word_at(tokens, lead + 1) == "of")
}

// The words of "forty feet (40 ft)" only spell out its figure.
fn is_restated(tokens: [Token], at: Int) -> Bool {
  not is_figure(tokens, at)
    and is_figure(tokens, at + 2)
    and unit_at(tokens, at + 1, length_units) == unit_at(tokens, at + 3, length_units)
}

// Minutes and seconds have the same marks as feet and inches.
fn is_in_angle(tokens: [Token], at: Int) -> Bool {
  degrees = if is_unit(tokens, at + 1, :seconds) { at - 4 } else { at - 2 }
  is_one_of(tokens, at + 1, "' \"")
    and is_figure(tokens, degrees)
    and is_unit(tokens, degrees + 1, :degrees)
}

// These look like lengths, but mostly aren't: "a 1/2 inch rod", "8 Mile Road", "3rd Street" and
// "Tract 2's fence".
fn may_describe(tokens: [Token], at: Int) -> Bool {
  match word_at(tokens, at + 1) {
    some("mile") => true
    some("rd") => tokens[at] is :figure(figure) and figure.ends_with("3")
    some("'") => word_at(tokens, at + 2) == "s"
    else => is_unit(tokens, at + 1, :inches)
  }
}

// The number and its unit are used as in "6 inches north of the wall" or "6 inches to the brook".
fn says_how_far(tokens: [Token], at: Int) -> Bool {
  if is_one_of(tokens, at - 1, "a an") { return false }
  var next = at + 2
  while word_at(tokens, next) == "due" or is_compass_word(tokens, next) { next += 1 }
  if next < tokens.size { return is_one_of(tokens, next, placing_words) }

  // They end the call, so only the phrase that they're in can say what they measure.
  phrase = tokens[..at].find_last_where(token => token is :word("to" | "a" | "an")) else 0
  for before in phrase..at {
    if is_one_of(tokens, before, onward_words) { return true }
  }

  next > at + 2 or word_at(tokens, at - 1) == "and"
}

pub fn is_number(tokens: [Token], at: Int) -> Bool {
  is_figure(tokens, at) or is_one_of(tokens, at, number_words)
}

pub fn has_unit_at(tokens: [Token], at: Int) -> Bool {
  unit_at(tokens, at, length_units) is not none or is_one_of(tokens, at, other_units)
}

fn is_unit(tokens: [Token], at: Int, unit: Unit) -> Bool { is_one_of(tokens, at, unit.spellings) }
