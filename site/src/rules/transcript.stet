// Reads a whole description, as the clerk typed or pasted it.
import ./call { Call }
import ./reading { Problem, mentions_beginning, read_call }

// `line` counts from 1.
pub data Unread { line: Int, words: Text, problem: Problem }

// The calls stop at the first passage that can't be read. Skipping it would draw another lot.
pub data Transcript { calls: List<Call> = [], unread: Unread? = none }

pub fn read_transcript(text: Str) -> Transcript {
  var passages = List<(Int, Text)>()
  for index, line in text.lines() {
    for words in passages_of(line) { passages.push((index + 1, words)) }
  }

  var calls = List<Call>()
  for at, (line, words) in passages {
    found = read_call(words) catch problem {
      return Transcript { calls, unread: Unread { line, words, problem } }
    }

    call = found else continue

    // Only the last call gets back to the beginning. An earlier one may just lead to the lot.
    if mentions_beginning(words) and passages[at + 1..].any(((_, later)) => is_call(later)) {
      return Transcript { calls, unread: Unread { line, words, problem: :early_beginning } }
    }

    calls.push(call)
  }

  Transcript { calls }
}

// A call that can't be read is still a call, unlike words with no direction in them.
fn is_call(words: Str) -> Bool {
  (read_call(words) is not none) catch problem { problem != :no_direction }
}

// A deed's prose runs its calls together, with a semicolon or "thence" between them.
fn passages_of(line: Str) -> List<Text> {
  var marked: Text = line
  for thence in ["thence", "Thence", "THENCE"] { marked = marked.replace(thence, ";") }
  marked.split_text(";").map(passage => Text(passage.trim())).filter(passage => passage != "and")
}
