// Reads one call. Where the words could mean two things, it refuses them, and never guesses.
import ./call { Amount, Bearing, Call, Heading, Unit, angle_units, length_units }
import ./exception { has_exception }
import ./lengths {
  describes_next_word, goes_on_in_words, measures_something_else, is_name, is_number, is_run,
  length_end, starts_length,
}
import ./opening
import ./tokens {
  Token, ends_call, is_compass_word, is_figure, is_one_of, tokens_of, unit_at, word_at,
}

pub table Problem | advice: Str {
  no_direction    | "It needs a direction, such as N 45°30' E or due north."
  part_direction  | "Its direction may be more than one word. Write the angle in figures, such as N 10° E, or put “due” before a plain north, south, east or west."
  two_directions  | "It has more than one direction. Give each call a line of its own."
  bad_angle       | "An angle has to be in figures such as 45°30' or 45½°. It can be 90° at most, with under 60 minutes and 60 seconds."
  no_distance     | "It needs a distance after its direction, such as 120.5 ft or 3 chains 20 links."
  two_distances   | "It has a second length, or a figure that isn't part of its distance. Leave only the line's whole length."
  bad_distance    | "A distance has to be in figures such as 120.5 or 120½. It has to be more than zero, and no more than a million feet."
  curve           | "Curves can't be read. Enter it as several short, straight calls."
  remark_has_call | "It has a direction in it. Put “thence” before that if it's a call, or take it out."
  remark_has_run  | "It runs for a length. Put “thence” before that if it's a call, or take it out."
  early_beginning | "It mentions the point of beginning, and another call follows. Take out the calls that aren't this lot's boundary, or that mention if they all are."
  exception       | "It leaves some land out. Enter the calls of the land that's left."
}

const curve_words: List<Text> = [
  "curve", "curves", "curved", "curving", "concave", "arc", "radius", "chord",
]

// Returns none for a remark that isn't a call, such as "Beginning at an iron pin".
pub fn read_call(text: Str) -> Call? {
  claim if has_exception(text) { fails }

  if has_exception(text) { fail Problem.exception }
  tokens = tokens_of(text)
  directions = directions_in(tokens)
  if tokens.is_empty() { return none }
  if tokens[0] is :word("beginning" | "commencing" | "containing") {
    if directions.any(it => it.bearing.toward is not none) { fail Problem.remark_has_call }
    if tokens[0] is :word("containing") { return none }
    if opening.has_direction_and_distance(tokens) { fail Problem.remark_has_call }
    if opening.runs_a_length(tokens) { fail Problem.remark_has_run }
    return none
  }

  if tokens.any(token => token is :word(word) and curve_words.has(word)) { fail Problem.curve }
  direction = directions.first() else fail Problem.no_direction
  if directions.size > 1 { fail Problem.two_directions }
  if remnant_problem(tokens, direction) is some(problem) { fail problem }
  if is_cut_short(tokens, direction) { fail Problem.part_direction }
  if direction.bearing.azimuth() is none { fail Problem.bad_angle }
  if is_under_way(tokens, direction) { fail Problem.two_distances }
  call =
    Call.of(direction.bearing, distance_in(tokens[direction.end..])) else fail Problem.bad_distance

  call
}

// A pasted line may break after "point of", and the "beginning" that's left then reads as a remark.
pub fn mentions_beginning(text: Str) -> Bool {
  tokens = tokens_of(text)
  for at in 0..tokens.size {
    match (word_at(tokens, at), word_at(tokens, at + 1), word_at(tokens, at + 2)) {
      (some("point" | "place"), some("of"), some("beginning" | "beginning'")) => return true
      (some("point" | "place"), some("of"), _) if at + 2 == tokens.size => return true
      (some("pob"), _, _) | (some("p"), some("o"), some("b")) => return true
      else => continue
    }
  }

  false
}

// It was read from the tokens at `start..end`.
data Direction { bearing: Bearing, start: Int, end: Int }

fn directions_in(tokens: [Token]) -> List<Direction> {
  var found = List<Direction>(), at = 0
  while at < tokens.size {
    if (quadrant_at(tokens, at) else due_at(tokens, at)) is some(direction) {
      at = direction.end
      found.push(direction)
    } else {
      at += 1
    }
  }

  found
}

// Reads a direction such as "N 45°30' E". An angle with no marks is in the order of its units.
fn quadrant_at(tokens: [Token], start: Int) -> Direction? {
  from = try heading_at(tokens, start)
  var angle = List<Amount>(), at = start + 1, has_loose_fraction = false
  for unit in angle_units {
    some(:figure(figure)) = tokens.get(at) else break
    marked = unit_at(tokens, at + 1, angle_units)
    if marked is not none and marked != unit { return none }
    if marked is none and unit != :degrees and is_fraction(figure) { has_loose_fraction = true }
    angle.push(Amount { figure, unit })
    at += if marked is none { 1 } else { 2 }
  }

  toward = try heading_at(tokens, at)
  if angle.is_empty() or from is :east | :west or toward is :north | :south { return none }

  // The ½ of "N 45° ½ E" stands where the minutes do, but is more likely half a degree.
  if has_loose_fraction { fail Problem.bad_angle }
  Direction { bearing: Bearing { from, angle, toward }, start, end: at + 1 }
}

fn is_fraction(figure: Str) -> Bool { figure is "¼" | "½" | "¾" or figure.starts_with("0.") }

// Reads a direction such as "due north". Without "due", it has to be followed by its distance, so
// that "the north side of the road" isn't one, and nor is the start of "N 45 120 ft".
fn due_at(tokens: [Token], at: Int) -> Direction? {
  from = try heading_at(tokens, at)
  is_due = word_at(tokens, at - 1) == "due" or word_at(tokens, at + 2) == "distance"
  is_measured = is_figure(tokens, at + 1)
    and (unit_at(tokens, at + 2, length_units) is not none or ends_call(tokens, at + 2))
  if not is_due and not is_measured { return none }
  Direction { bearing: Bearing { from }, start: at, end: at + 1 }
}

// The "E 100 ft" of "45°30' E 100 ft" is what's left of a bearing, and doesn't mean due east. Nor
// does the end of "N by E", or of "So. ten degrees East".
fn remnant_problem(tokens: [Token], direction: Direction) -> Problem? {
  lead = tokens[..direction.start]
  if direction.bearing.toward is not none { return none }
  if lead.strip_suffix([:word("due")]) is some(before) {
    return if ends_in_swing(before) { Problem.part_direction } else { none }
  }

  if lead.any(token => token is :figure(_)) { return Problem.no_direction }
  for at in 0..lead.size {
    if is_compass_word(lead, at) or is_one_of(lead, at, "deg degree degrees") {
      return Problem.part_direction
    }
  }

  none
}

// These words turn the line away from the heading that follows, as in "5° west of due north".
fn ends_in_swing(lead: [Token]) -> Bool {
  link = if word_at(lead, lead.size - 1) == "a" { lead.size - 2 } else { lead.size - 1 }
  is_one_of(lead, link, "of from off")
    and (is_compass_word(lead, link - 1) or unit_at(lead, link - 1, angle_units) is not none)
}

// The "due north" of "due north-east" is only the start of its direction. The "west" of "due north,
// west of the barn" or of "due north by West Street" is no part of it.
fn is_cut_short(tokens: [Token], direction: Direction) -> Bool {
  if direction.bearing.toward is not none { return false }
  var at = direction.end
  while is_number(tokens, at) or is_one_of(tokens, at, "by deg degree degrees") { at += 1 }
  is_compass_word(tokens, at)
    and not is_one_of(tokens, at + 1, "of line side street st road rd avenue ave")
}

// A length before the direction may only place something, as in "from a pin 30 feet off the road".
// But in "100 feet to a pin and on N 10° E 20 feet", it's part of the line.
fn is_under_way(tokens: [Token], direction: Direction) -> Bool {
  lead = tokens[..direction.start].strip_suffix([:word("due")]) else tokens[..direction.start]
  for at in 0..lead.size {
    if not starts_length(lead, at) { continue }
    end = length_end(lead, at)
    if word_at(lead, end) == "from" { continue }
    if is_run(lead, at) or end == lead.size or is_one_of(lead, end, "to along and") { return true }
  }

  false
}

// The distance comes before the "to" of "to an iron pin". Its parts run from large to small, as in
// "3 chains and 20 links", and a figure with no unit at all is in feet. No other length may follow
// the direction, since it could be more of the line, or all of it.
fn distance_in(tokens: [Token]) -> List<Amount> {
  var distance = List<Amount>(), start = 0, last_part = 0
  end = tokens.find(:word("to")) else tokens.size
  for at, token in tokens[..end] {
    :figure(figure) = token else continue
    if is_name(tokens, at) { continue }

    unit = unit_at(tokens, at + 1, length_units) else {
      if not distance.is_empty() { fail Problem.two_distances }
      if not ends_call(tokens, at + 1) { fail Problem.no_distance }
      Unit.feet
    }

    if describes_next_word(tokens, at) { fail Problem.two_distances }
    if distance.last() is some(last) {
      step = if word_at(tokens, last_part + 2) == "and" { 3 } else { 2 }
      if at != last_part + step or unit.size >= last.unit.size { fail Problem.two_distances }
    } else {
      start = at
    }

    distance.push(Amount { figure, unit })
    last_part = at
  }

  if distance.is_empty() { fail Problem.no_distance }
  after = length_end(tokens, last_part)
  if goes_on_in_words(tokens, start, after) or measures_something_else(tokens, start, after) {
    fail Problem.two_distances
  }

  for at in 0..tokens.size {
    is_read = at < end and is_figure(tokens, at)
    if not is_read and starts_length(tokens, at) { fail Problem.two_distances }
  }

  distance
}

fn heading_at(tokens: [Token], at: Int) -> Heading? {
  word = try word_at(tokens, at)
  Heading.all.first_where(heading => word == heading.word or word == heading.word.first_chars(1))
}
