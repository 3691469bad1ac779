test "a damaged save isn't taken for an earlier page's empty lot" {
  expect read_saved(`{"lot":{"required":25},"last_typed":25}`) is not none
  expect read_saved(`{"lot":{"required":0},"last_typed":25}`) is none
}
