// Reads a whole description, as the clerk typed or pasted it.
import ./call { Call }
import ./reading { Problem, read_call }

// `line` counts from 1.
pub data Unread { line: Int, words: Text, problem: Problem }

// The calls stop at the first passage that can't be read. Skipping it would draw another lot.
pub data Transcript { calls: List<Call> = [], unread: Unread? = none }

pub fn read_transcript(text: Str) -> Transcript {
  var calls = List<Call>()
  for index, line in text.lines() {
    for words in passages_of(line) {
      call = read_call(words) catch problem {
        return Transcript { calls, unread: Unread { line: index + 1, words, problem } }
      }

      if call is some(found) { calls.push(found) }
    }
  }

  Transcript { calls }
}

// A deed's prose runs its calls together, with a semicolon or "thence" between them.
fn passages_of(line: Str) -> List<Text> {
  var marked: Text = line
  for thence in ["thence", "Thence", "THENCE"] { marked = marked.replace(thence, ";") }
  marked.split_text(";").map(passage => Text(passage.trim())).filter(passage => passage != "and")
}
