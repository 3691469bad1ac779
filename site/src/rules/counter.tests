import ./helpers { holds_at }

test "a damaged save isn't taken for an earlier page's empty lot" {
  expect read_saved(`{"lot":{"required":25},"last_typed":25}`) is not none
  expect read_saved(`{"lot":{"required":0},"last_typed":25}`) is none
}

test "three distances, and those that were typed, are read back as they were saved" {
  var counter = Counter(Lot {})
  counter.type_required(:front, 25.00)
  counter.type_required(:rear, 30.00)
  expect read_saved(json.encode(counter)) == counter
}

test "two held corners are read back, and three are a damaged save" {
  counter = Counter(Lot { held: holds_at([3, 0]) })
  saved = json.encode(counter)
  expect read_saved(saved) == counter
  expect read_saved(saved.replace(`{"deed":3,`, `{"deed":1,"survey":1},{"deed":3,`)) is none
}
