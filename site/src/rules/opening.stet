// Looks for a first call in an opening remark, which should only say where the first corner is.
import ./lengths { has_unit_at, is_name, is_number, length_end, starts_length }
import ./tokens { Token, ends_call, is_compass_word, is_figure, is_one_of, word_at }

// After one of these, "north" is a way to go, as it isn't in "the north side" or "north of".
const going_words = "about across along at beside by course direction down following for in on over "
  + "parallel through to toward towards up with"

pub fn has_direction_and_distance(tokens: [Token]) -> Bool {
  for at in 0..tokens.size {
    if is_compass_word(tokens, at) and is_followed_by_distance(tokens, at) { return true }
  }

  false
}

pub fn runs_a_length(tokens: [Token]) -> Bool {
  run = tokens.find_where(token => token is :word("run" | "runs" | "running")) else return false
  first_after(tokens, run, at => starts_length(tokens, at)) is not none
}

fn is_followed_by_distance(tokens: [Token], at: Int) -> Bool {
  is_due = word_at(tokens, at - 1) == "due"
  start = distance_after(tokens, at, is_due) else return false
  end = length_end(tokens, start)

  // "The NE 1/4", "the N/2" and "the south 50 feet of Lot 7" are pieces of land.
  is_share = tokens[start] is :figure("¼" | "½" | "2" | "4") and not has_unit_at(tokens, start + 1)
  if is_share or word_at(tokens, end) == "of" { return false }

  // In "20 feet north, 30 feet east of the barn", each direction has its length before it.
  first = if is_due { at - 1 } else { at }
  has_length = is_number(tokens, first - 2) and has_unit_at(tokens, first - 1)
  is_offset = is_one_of(tokens, end, "from due") or is_compass_word(tokens, end)
  if is_one_number(tokens[at + 1..start + 1]) or word_at(tokens, at + 2) == "distance" {
    return not (has_length and is_offset)
  }

  if has_length or is_offset { return false }
  if is_due { return not is_one_of(tokens, at + 1, "of from") }
  is_one_of(tokens, at + 1, going_words)
}

// As in a call, it can be a figure with no unit, if that's next or the direction is marked "due".
fn distance_after(tokens: [Token], direction: Int, is_due: Bool) -> Int? {
  first_after(tokens, direction, at => {
    is_bare = is_figure(tokens, at) and ends_call(tokens, at + 1) and not is_name(tokens, at)
    starts_length(tokens, at) or (is_bare and (is_due or at == direction + 1))
  })
}

// It may be several words, such as "one hundred and twenty" or "half a".
fn is_one_number(tokens: [Token]) -> Bool {
  is_number(tokens, 0)
    and first_after(tokens, 0, at => not (is_number(tokens, at) or is_one_of(tokens, at, "and a"))) is none
}

fn first_after(tokens: [Token], from: Int, is_wanted: fn(Int) -> Bool) -> Int? {
  for at in from + 1..tokens.size {
    if is_wanted(at) { return at }
  }

  none
}
