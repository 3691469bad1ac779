import ./reading { read_call }

fn call_of(text: Str) -> Call { read_call(text) else panic("it was read as a remark") }
fn readings_of(text: Str) -> List<Text> { slips_in(call_of(text)).map(((_, call)) => call.text()) }

test "a call's slips are its three reversals, and each swap of neighboring digits" {
  expect readings_of("N 12°30' E 47.5") == [
    "S 12°30' W 47.5 ft",
    "S 12°30' E 47.5 ft",
    "N 12°30' W 47.5 ft",
    "N 21°30' E 47.5 ft",
    "N 12°03' E 47.5 ft",
    "N 12°30' E 74.5 ft",
    "N 12°30' E 45.7 ft",
  ]
}

test "a swap that changes nothing or gives an impossible angle is left out" {
  expect readings_of("N 19°07' E 55").size == 3
  expect readings_of("due east 1 chain 20 links")
    == ["due west 1 chains 20 links", "due east 1 chains 02 links"]
}

test "making a slip twice gives the call back" (degrees: u8, minutes: u8, hundredths: u16) {
  call = call_of("S {degrees % 90}°{minutes % 60}' E {hundredths / 100 + 1}.{hundredths % 100}")
  for (slip, meant) in slips_in(call) { expect slip.applied_to(meant) == call }
}
