import ./helpers { described }
import ./sample_lots { unclosed_lot }

// Worked out apart from this program, these close to within 0.03 ft.
const true_calls = [
  "N 12°30' E 183.40", "S 71°15' E 124.70", "S 24°45' E 96.20", "S 31°10' W 112.50",
  "N 72°17' W 146.79",
]

fn cures(text: Str, other: Str = "") -> List<Text> {
  subject = described(text)
  explanations_for(subject, described(other)).map(explanation => {
    calls = corrected(subject.written, explanation.corrections)
    explanation.corrections.map(it => "{it.call}: {calls[it.call].text()}").join(", ")
  })
}

fn miscopied(changes: [(Int, Str)]) -> Text {
  var calls: List<Text> = true_calls.map(call => Text(call))
  for (index, text) in changes { calls[index] = text }
  calls.join("\n")
}

test "an outline that closes needs no explanation" {
  expect described(miscopied([])).condition == :closed
  expect cures(miscopied([])) == []
}

test "each kind of slip is found" {
  expect cures(miscopied([(1, "N 71°15' W 124.70")])) == ["1: S 71°15' E 124.70 ft"]
  expect cures(miscopied([(2, "N 24°45' E 96.20")])) == ["2: S 24°45' E 96.20 ft"]
  expect cures(miscopied([(3, "S 31°10' E 112.50")])) == ["3: S 31°10' W 112.50 ft"]
  expect cures(miscopied([(0, "N 21°30' E 183.40")])) == ["0: N 12°30' E 183.40 ft"]
  expect cures(miscopied([(2, "S 24°45' E 92.60")])) == ["2: S 24°45' E 96.20 ft"]
}

test "any one slip that opens the outline is the first explanation, given the survey" {
  survey = described(miscopied([]))
  index = each(0..5)
  for (_, wrong) in slips_in(survey.written[index]) {
    deed = described(miscopied([(index, wrong.text())]))
    if deed.condition != :open { continue }
    expect explanations_for(deed, survey)[0].outline.courses == survey.outline.courses
  }
}

test "two slips are found together" {
  deed = miscopied([(0, "N 12°30' E 138.40"), (3, "S 31°10' E 112.50")])
  expect cures(deed, miscopied([]))[0] == "0: N 12°30' E 183.40 ft, 3: S 31°10' W 112.50 ft"
}

test "a gap that no slip accounts for gets no explanation" { expect cures(unclosed_lot) == [] }

test "only the survey can say which side of a rectangle was miscopied" {
  deed = "N 132\nE 80\nS 123\nW 80"
  (long, short) = ("N 132\nE 80\nS 132\nW 80", "N 123\nE 80\nS 123\nW 80")
  expect cures(deed, long) == ["2: due south 132 ft", "0: due north 123 ft"]
  expect cures(deed, short) == ["0: due north 123 ft", "2: due south 132 ft"]

  found = explanations_for(described(deed), described(long))
  expect has_favorite(found) and found.map(it => it.support?.agreeing_corners else -1) == [4, 2]
  expect not has_favorite(explanations_for(described(deed), described("")))
}

test "with no survey to go by, the slip that closes best comes first" {
  expect cures("N 0°30' E 121\nN 121\nE 80\nS 233\nW 81.06")
    == ["1: due north 112 ft", "0: N 0°30' E 112 ft"]
}

// Put right, it misses by 1.5 feet, which is more than the 1.27 that it's allowed as written.
test "a slip that shortened the outline is found, though only the whole length would close" {
  expect cures("N 912\nE 80\nS 192\nW 81.5")[0] == "2: due south 912 ft"
}
