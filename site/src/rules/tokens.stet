// Splits a call into figures and words, whatever punctuation a typist or a scribe has used.
import ./call { Heading, Unit }

// A word is in lower case. The marks for degrees, minutes and seconds are words too. A figure keeps
// all that was written for its number, even if that leaves one that can't be read, such as "1⅞".
pub type Token = figure(Text) | word(Text)

const respellings = [
  ("º", "°"), ("˚", "°"), ("⁰", "°"), ("′", "'"), ("’", "'"), ("‘", "'"), ("´", "'"),
  ("\u{2033}", "\""), ("”", "\""), ("“", "\""), ("''", "\""), ("\u{2044}", "/"),
  (" 1/4", "¼"), (" 1/2", "½"), (" 3/4", "¾"), ("-1/4", "¼"), ("-1/2", "½"), ("-3/4", "¾"),
  (" ¼", "¼"), (" ½", "½"), (" ¾", "¾"), ("ft²", "sq ft"), ("m²", "sq m"),
  // These notes would otherwise be read as meters and chains.
  ("(m)", " measured "), ("(ch)", " chord "), ("m/l", " more or less "),
]

pub fn tokens_of(text: Str) -> List<Token> {
  var plain = text.lower_ascii()
  for (from, to) in respellings { plain = plain.replace(from, to) }

  chars = plain.char_list()
  var tokens = List<Token>(), at = 0
  while at < chars.size {
    start = at
    at += 1
    if starts_figure(chars, start) {
      while at < chars.size and continues_figure(chars, at) { at += 1 }
      tokens.push(:figure(figure_of(chars[start..at])))
    } else if is_letter(chars[start]) {
      // An apostrophe stays in its word, or the s of "Smith's" would be read as south.
      while at < chars.size and (is_letter(chars[at]) or chars[at] == '\'') { at += 1 }
      tokens.push(:word(text_of(chars[start..at])))
    } else if chars[start] is '°' | '\'' | '"' {
      tokens.push(:word("{chars[start]}"))
    } else if chars[start] == '#' and has_digit_at(chars, at) {
      tokens.push(:word("no"))
    } else if chars[start] == '=' and is_one_of(tokens, tokens.size - 1, "r rad ch chd cb") {
      // A survey gives a curve's radius and chord as "R=250" and "CH=N 10° E".
      tokens.push(:word("curve"))
    }
  }

  tokens
}

pub fn word_at(tokens: [Token], at: Int) -> Str? {
  if tokens.get(at) is some(:word(word)) { word } else { none }
}

pub fn is_figure(tokens: [Token], at: Int) -> Bool { tokens.get(at) is some(:figure(_)) }

pub fn ends_call(tokens: [Token], at: Int) -> Bool {
  at >= tokens.size or word_at(tokens, at) == "to"
}

// `words` has a space between each word and the next.
pub fn is_one_of(tokens: [Token], at: Int, words: Str) -> Bool {
  word = word_at(tokens, at) else return false

  // Searching is far cheaper than splitting, and rules out most words.
  words.contains(word) and words.split_text(" ").has(word)
}

pub fn unit_at(tokens: [Token], at: Int, units: [Unit]) -> Unit? {
  units.first_where(unit => is_one_of(tokens, at, unit.spellings))
}

// These are words such as "north", "N", "NE", "northeast" and "southwesterly".
pub fn is_compass_word(tokens: [Token], at: Int) -> Bool {
  word = word_at(tokens, at) else return false
  var ending = word
  while Heading.all.first_where(it => ending.starts_with(it.word)) is some(heading) {
    ending = ending[heading.word.size..]
  }

  if ending != word { return ending is "" | "erly" | "ward" | "wards" | "wardly" }
  is_one_of(tokens, at, "n e s w ne se sw nw nne ene ese sse ssw wsw wnw nnw")
}

fn is_letter(char: Char) -> Bool { char is 'a'..='z' }

fn is_numeral(char: Char) -> Bool {
  char is '0'..='9' | '¼'..='¾' | '⅐'..='⅞' | '¹' | '²' | '³' | '⁴'..='⁹'
}

fn has_digit_at(chars: [Char], at: Int) -> Bool { chars.get(at) is some('0'..='9') }

// The point in ".5" begins a figure, but the one in "N.5" or "45°.30'" only parts two things.
fn starts_figure(chars: [Char], at: Int) -> Bool {
  if chars[at] != '.' { return is_numeral(chars[at]) or stands_for_digit(chars, at) }
  if not has_digit_at(chars, at + 1) { return false }
  match chars.get(at - 1) else ' ' {
    '°' => chars[at + 1..].first_where(char => not is_numeral(char)) != '\''
    '(' | '[' | ',' | ':' | '=' => true
    before => before.is_space()
  }
}

// A typewriter had no key for 1, and a scanner can't tell 0 from O, so "l20" and "O.5" are figures.
fn stands_for_digit(chars: [Char], at: Int) -> Bool {
  var end = at
  while chars.get(end) is some('l' | 'i' | 'o') { end += 1 }
  end > at and has_digit_at(chars, if chars.get(end) == '.' { end + 1 } else { end })
}

fn continues_figure(chars: [Char], at: Int) -> Bool {
  match chars[at] {
    '.' | '/' => has_digit_at(chars, at + 1)
    ',' => is_thousands_comma(chars, at)
    else => is_numeral(chars[at])
  }
}

fn is_thousands_comma(chars: [Char], at: Int) -> Bool {
  [1, 2, 3].all(ahead => has_digit_at(chars, at + ahead)) and not has_digit_at(chars, at + 4)
}

fn figure_of(chars: [Char]) -> Text {
  figure = text_of(chars).replace(",", "")
  if figure.starts_with(".") { "0{figure}" } else { figure }
}

fn text_of(chars: [Char]) -> Text { chars.map(char => "{char}").join("") }
