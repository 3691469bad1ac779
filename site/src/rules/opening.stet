// Looks for a first call in an opening remark, which should only say where the first corner is.
import ./lengths { has_unit_at, is_name, is_number, length_end, starts_length }
import ./tokens { Token, ends_call, is_compass_word, is_figure, is_one_of, word_at }

// After one of these, "north" is a way to go, as it isn't in "the north side" or "north of".
const going_words =
  "about across along at beside by course direction down following for in on over "
    + "parallel through to toward towards up with"

pub fn has_direction_and_distance(tokens: [Token]) -> Bool {
  // As in a call, a figure needs no unit if it's next to the direction, or that's marked "due".
  var next_length: Int? = none, next_distance: Int? = none
  for at in reverse 0..tokens.size {
    if starts_length(tokens, at) {
      next_length = at
      next_distance = at
    } else if is_figure(tokens, at) and ends_call(tokens, at + 1) and not is_name(tokens, at) {
      next_distance = at
    } else if is_compass_word(tokens, at) {
      needs_unit = next_distance != at + 1 and word_at(tokens, at - 1) != "due"
      start = (if needs_unit { next_length } else { next_distance }) else continue
      if is_distance_of(tokens, at, start) { return true }
    }
  }

  false
}

pub fn runs_a_length(tokens: [Token]) -> Bool {
  run = tokens.find_where(token => token is :word("run" | "runs" | "running")) else return false
  for at in run + 1..tokens.size {
    if starts_length(tokens, at) { return true }
  }

  false
}

// Whether the length at `start` is how far to go in the direction at `at`.
fn is_distance_of(tokens: [Token], at: Int, start: Int) -> Bool {
  is_due = word_at(tokens, at - 1) == "due"
  end = length_end(tokens, start)

  // "The NE 1/4", "the N/2" and "the south 50 feet of Lot 7" are pieces of land.
  is_share = tokens[start] is :figure(figure)
    and (figure is "¼" | "½" | "2" | "4" or figure.has('/'))
    and not has_unit_at(tokens, start + 1)
  if is_share or word_at(tokens, end) == "of" { return false }

  // In "20 feet north, 30 feet east of the barn", each direction has its length before it.
  first = if is_due { at - 1 } else { at }
  has_length = is_number(tokens, first - 2) and has_unit_at(tokens, first - 1)
  is_offset = is_one_of(tokens, end, "from due") or is_compass_word(tokens, end)
  if is_one_number(tokens[at + 1..start + 1]) or word_at(tokens, at + 2) == "distance" {
    return not (has_length and is_offset)
  }

  if has_length or is_offset { return false }
  if is_due { return not is_one_of(tokens, at + 1, "of from") }
  is_one_of(tokens, at + 1, going_words)
}

// It may be several words, such as "one hundred and twenty" or "half a".
fn is_one_number(tokens: [Token]) -> Bool {
  for at in 1..tokens.size {
    if not is_number(tokens, at) and not is_one_of(tokens, at, "and a") { return false }
  }

  is_number(tokens, 0)
}
