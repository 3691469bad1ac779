fn texts_of(transcript: Transcript) -> List<Text> { transcript.calls.map(call => call.text()) }

test "a paragraph of prose is split into its calls" {
  transcript = read_transcript(
    "BEGINNING at an oak, thence North 5 degrees East 3 chains to a stone; Thence due east 4 rods;"
      + " and THENCE S 20 W 210 feet to the beginning; containing a quarter of an acre."
  )
  expect texts_of(transcript) == ["N 5° E 3 chains", "due east 4 rods", "S 20° W 210 ft"]
  expect transcript.unread is none
}

test "reading stops at a line that can't be read, and names it" {
  transcript = read_transcript("N 5 E 100\r\n\r\nS 95 E 50\r\nS 5 W 100")
  expect texts_of(transcript) == ["N 5° E 100 ft"]
  expect transcript.unread == Unread { line: 3, words: "S 95 E 50", problem: :bad_angle }
}
