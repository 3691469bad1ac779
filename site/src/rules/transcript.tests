fn texts_of(transcript: Transcript) -> List<Text> { transcript.calls.map(call => call.text()) }

test "a paragraph of prose is split into its calls" {
  transcript = read_transcript(
    "BEGINNING at an oak, thence North 5 degrees East 3 chains to a stone; Thence due east 4 rods;"
      + " and THENCE S 20 W 210 feet to the beginning; containing a quarter of an acre."
  )
  expect texts_of(transcript) == ["N 5° E 3 chains", "due east 4 rods", "S 20° W 210 ft"]
  expect transcript.unread is none
}

test "reading stops at a line that can't be read, and names it" {
  transcript = read_transcript("N 5 E 100\r\n\r\nS 95 E 50\r\nS 5 W 100")
  expect texts_of(transcript) == ["N 5° E 100 ft"]
  expect transcript.unread == Unread { line: 3, words: "S 95 E 50", problem: :bad_angle }
}

table Passage    | words: Str                                 | is_call: Bool         | names_beginning: Bool {
  opening        | "Commencing 20 feet from the point of beginning" | false           | false
  area           | "containing 2 acres"                       | false                 | false
  blank          | ""                                         | false                 | false
  side           | "N 10 E 120 feet"                          | true                  | false
  to_a_wall      | "S 80 E 80 feet to a point at the beginning of a wall" | true      | false
  to_the_point   | "S 2 E 660 feet to the POINT OF BEGINNING" | true                  | true
  to_the_place   | "due west 4 rods to a pin at the true 'place of beginning'" | true | true
  from_the_point | "from the point-of-beginning N 5 W 30 feet" | true                 | true
  to_initials    | "S 7 W 90 feet to the P.O.B."              | true                  | true
  to_pob         | "S 8 W 95 feet to the POB"                 | true                  | true
}

test "reading stops at the first call to name the beginning, unless it's the last" (
  passages: List<Passage>,
) {
  transcript = read_transcript(passages.map(it => "thence {it.words};").join("\n"))
  calls = passages.filter(it => it.is_call)
  match calls.find_where(it => it.names_beginning) {
    some(first) if first < calls.size - 1 => {
      line = 1 + (passages.find(calls[first]) else panic("it's one of the passages"))
      expect transcript.unread?.line == line and transcript.unread?.words == calls[first].words
      expect transcript.calls.size == first
    }
    else => expect transcript.unread is none and transcript.calls.size == calls.size
  }
}

test "a call that can't be read still follows the way to the lot, but other words don't" {
  way = "S 2 E 660 feet to the point of beginning"
  expect read_transcript("{way}\nS 95 E 50").unread?.line == 1
  expect read_transcript("{way}\nsubject to easements").unread?.line == 2
  expect read_transcript("{way}\nof the land conveyed\nN 5 E 50").unread?.line == 1
}

test "the way to the lot is refused when its line breaks before “beginning”" {
  transcript = read_transcript("S 2 E 660 feet to the point of\nbeginning; thence N 5 E 50")
  expect transcript.unread?.problem == :early_beginning
}

// Each of these leaves land out, or only looks as if it might.
table Aside   | words: Str                        | leaves_land_out: Bool {
  except      | "except"                          | true
  excepting   | "(Excepting the west 10 feet)"    | true
  excluding   | ", EXCLUDING the lane,"           | true
  reserving   | "saving/reserving a right of way" | true
  less        | "less the mill lot"               | true
  quoted      | "‘less’ the mill lot"             | true
  second_less | "more or less, less 2 acres"      | true
  or_less     | "or less"                         | true
  by_slash    | "by the farm/less the mill lot"   | true
  about       | "more or less"                    | false
  about_loud  | "(MORE, OR LESS)"                 | false
  lookalikes  | "by the lessee's preserving shed" | false
  unless      | "unless flooded, regardless"      | false
}

const whole_deed = [
  "Beginning at a stone",
  "N 10 E 120 feet to a pin",
  "S 80 E 80 feet",
  "S 10 W 120 feet",
  "N 80 W 80 feet to the point of beginning",
  "containing 9,600 square feet",
]

test "words that leave land out are refused wherever they stand, and no others are" {
  (aside, at) = (Aside.all[each(0..Aside.all.size)], each(0..whole_deed.size))
  words = whole_deed[at].split_text(" ")
  for place in 0..=words.size {
    // An aside that's harmless can still break up a call, so it only goes at the end.
    if not aside.leaves_land_out and place < words.size { continue }

    var passages = whole_deed.map(it => Text(it))
    passages[at] = (words[..place] + [aside.words] + words[place..]).join(" ")
    for between in ["\n", "; ", " thence "] {
      transcript = read_transcript(passages.join(between))
      if aside.leaves_land_out {
        expect transcript.unread?.words == passages[at]
        expect transcript.unread?.line == (if between == "\n" { at + 1 } else { 1 })
      } else {
        expect transcript.unread is none and transcript.calls.size == 4
      }
    }
  }
}

test "it's the exception that's refused, though its own calls follow the point of beginning" {
  text = whole_deed.join("\n") + "\nexcepting this parcel:\nBeginning at a pipe\nN 10 E 20 feet"
  expect read_transcript(text).unread?.words == "excepting this parcel:"
}
