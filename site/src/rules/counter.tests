test "a damaged save isn't taken for an earlier page's empty lot" {
  expect read_saved(`{"lot":{"required":25},"last_typed":25}`) is not none
  expect read_saved(`{"lot":{"required":0},"last_typed":25}`) is none
}

test "three distances, and those that were typed, are read back as they were saved" {
  var counter = Counter(Lot {})
  counter.type_required(:front, 25.00)
  counter.type_required(:rear, 30.00)
  expect read_saved(json.encode(counter)) == counter
}
