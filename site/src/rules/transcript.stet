// Reads a whole description, as the clerk typed or pasted it.
import ./call { Call }
import ./exception { has_exception }
import ./reading { Problem, mentions_beginning, read_call }

// `line` counts from 1.
pub data Unread { line: Int, words: Text, problem: Problem }

// The calls stop at the first passage that can't be read. Skipping it would draw another lot.
pub data Transcript { calls: List<Call> = [], unread: Unread? = none }

pub fn read_transcript(text: Str) -> Transcript {
  // A description is never read to its end if any of its passages leaves land out.
  claim if passages_in(text) returns passages and passages.any(it => has_exception(it.1)) {
    result.unread is not none
  }

  passages = passages_in(text)
  var calls = List<Call>()
  for at, (line, words) in passages {
    found = read_call(words) catch problem {
      return Transcript { calls, unread: Unread { line, words, problem } }
    }

    call = found else continue

    // Only the last call gets back to the beginning. An earlier one may just lead to the lot.
    if mentions_beginning(words) and has_more_calls(passages[at + 1..]) {
      return Transcript { calls, unread: Unread { line, words, problem: :early_beginning } }
    }

    calls.push(call)
  }

  Transcript { calls }
}

// Each passage comes with the number of its line.
fn passages_in(text: Str) -> List<(Int, Text)> {
  var passages = List<(Int, Text)>()
  for index, line in text.lines() {
    for words in passages_of(line) { passages.push((index + 1, words)) }
  }

  passages
}

// Calls that follow an exception go round the land that it leaves out, so that's what to refuse.
fn has_more_calls(passages: [(Int, Text)]) -> Bool {
  for (_, words) in passages {
    if has_exception(words) { return false }
    if is_call(words) { return true }
  }

  false
}

// A call that can't be read is still a call, unlike words with no direction in them.
fn is_call(words: Str) -> Bool {
  (read_call(words) is not none) catch problem { problem != :no_direction }
}

// A deed's prose runs its calls together, with a semicolon or "thence" between them.
fn passages_of(line: Str) -> List<Text> {
  var marked: Text = line
  for thence in ["thence", "Thence", "THENCE"] { marked = marked.replace(thence, ";") }
  marked.split_text(";").map(passage => Text(passage.trim())).filter(passage => passage != "and")
}
