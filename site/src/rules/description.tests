const miscopied = "N 150\nE 100\nS 105\nW 100"

fn accepted_entry(text: Str) -> Entry {
  first_reading = Description(Entry { text: miscopied, standard: 1000 })
  accepted = first_reading.accepting([Correction { call: 2, slip: :distance_digits(0, 1) }])
  Entry { text, standard: 1000, accepted }
}

test "a description stays open until its correction is accepted" {
  expect Description(Entry { text: miscopied, standard: 1000 }).condition == :open

  deed = Description(accepted_entry(miscopied))
  expect deed.condition == :closed
  expect deed.calls[2].text() == "due south 150 ft" and deed.written[2].text() == "due south 105 ft"
  expect deed.written_outline().gap().length().is_near(45.0, 1e-9)
}

test "an acceptance outlasts a change of wording, but not a change to any call" {
  expect Description(accepted_entry("north 150 ft; east 100; S 105; W 100")).condition == :closed
  expect Description(accepted_entry("N 105\nE 100\nS 105\nW 100")).corrections.is_empty()
}

test "a description that crosses itself isn't closed, though it has no gap" {
  text = "N 100\nE 50\nS 50\nW 100\nS 50\nE 50"
  expect Description(Entry { text, standard: 1000 }).condition == :tangled
}

test "a description with a line that can't be read isn't closed, even if the rest is" {
  deed = Description(Entry { text: "N 150\nE 100\nS 150\nW 100\nand so on", standard: 1000 })
  expect deed.condition == :unreadable and not deed.is_comparable()
  expect Description(Entry { text: " \n", standard: 1000 }).condition == :empty
}
