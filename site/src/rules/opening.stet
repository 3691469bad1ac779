// Looks for a first call in an opening remark, which should only say where the first corner is.
import ./lengths { has_unit_at, is_number, length_end, starts_length }
import ./tokens { Token, ends_call, is_compass_word, is_figure, is_one_of, word_at }

// After one of these, "north" is a way to go, as it isn't in "the north side" or "north of".
const going_words = "about across along at beside by course direction down following for in on over "
  + "parallel through to toward towards up with"

pub fn has_direction_and_distance(tokens: [Token]) -> Bool {
  for at in 0..tokens.size {
    if is_compass_word(tokens, at) and is_followed_by_distance(tokens, at) { return true }
  }

  false
}

pub fn runs_a_length(tokens: [Token]) -> Bool {
  run = tokens.find_where(token => token is :word("run" | "runs" | "running")) else return false
  length_after(tokens, run) is not none
}

fn is_followed_by_distance(tokens: [Token], at: Int) -> Bool {
  // "The NE 1/4" and "the N/2" are parts of a section.
  is_share = tokens.get(at + 1) is some(:figure("¼" | "½" | "2" | "4"))
  if is_share and not has_unit_at(tokens, at + 2) { return false }
  if is_figure(tokens, at + 1) and ends_call(tokens, at + 2) { return true }

  // "The south 50 feet of Lot 7" is a piece of land.
  start = length_after(tokens, at) else return false
  end = length_end(tokens, start)
  if word_at(tokens, end) == "of" { return false }

  // In "20 feet north, 30 feet east of the barn", each direction has its length before it.
  is_due = word_at(tokens, at - 1) == "due"
  first = if is_due { at - 1 } else { at }
  has_length = is_number(tokens, first - 2) and has_unit_at(tokens, first - 1)
  is_offset = is_one_of(tokens, end, "from due") or is_compass_word(tokens, end)
  if is_number(tokens, at + 1) or word_at(tokens, at + 2) == "distance" {
    return not (has_length and is_offset)
  }

  if has_length or is_offset { return false }
  if is_due { not is_one_of(tokens, at + 1, "of from") } else { is_one_of(tokens, at + 1, going_words) }
}

fn length_after(tokens: [Token], from: Int) -> Int? {
  for at in from + 1..tokens.size {
    if starts_length(tokens, at) { return at }
  }

  none
}
