import ./course { degree }

// Gives the call's degrees clockwise of north, and its feet.
fn measured(text: Str) -> (F64, F64) {
  call = read_call(text) else panic("it was read as a remark")
  (F64(call.course.azimuth) / F64(degree), call.course.feet())
}

test "each quadrant swings the right way" {
  expect measured("N 30 E 100") == (30.0, 100.0)
  expect measured("S 30 E 100") == (150.0, 100.0)
  expect measured("S 30 W 100") == (210.0, 100.0)
  expect measured("N 30 W 100") == (330.0, 100.0)
  expect measured("N 0 W 100") == (0.0, 100.0)
  expect measured("due west along the road 80 ft") == (270.0, 80.0)
  expect measured("South 4 rods") == (180.0, 66.0)
  expect measured("East a distance of 12 feet") == (90.0, 12.0)
}

test "one call can be spelled in many ways" {
  text = each(
    "N 12°30'00\" E 1320.5'",
    "n12º30’e 1,320.50 ft.",
    "N.12½°E. 1320 feet 6 inches",
    "3. N 12-30-00 E, 1320.5",
    "North 12 1/2 degrees East 20 chains and 6 in",
    "along Smith's north line North 12 deg. 30 min. East, by Lot 7, 1320.5 feet to a 1/2\" pin",
    "N 12.5 E 1320½ ft to a point by the road",
  )
  expect measured(text) == (12.5, 1320.5)
}

test "old units are turned into feet" {
  expect measured("N 1 E 3 chains 20 links").1 == 211.2
  expect measured("N 1 E along the highway 3 chains 20 links").1 == 211.2
  expect measured("N 1 E 12 poles").1 == 198.0
  expect measured("N 1 E 30.48 m").1 == 100.0
  expect measured("N 1 E .5 yards").1 == 1.5
  expect measured("N 1 1/4 E 2 3/4 rods") == (1.25, 45.375)
}

test "a remark isn't a call" {
  expect read_call("Beginning at a pin on the north side of Mill Road, 200 feet from Elm") is none
  expect read_call("containing 0.4 acres, more or less.") is none
  expect read_call(" , ") is none
}

test "what could mean two things is refused" {
  expect read_call("northeasterly 100 ft") fails Problem.no_direction
  expect read_call("N 45 120 ft") fails Problem.no_direction
  expect read_call("N 45° 120 ft") fails Problem.no_direction
  expect read_call("45°30' E 120 ft") fails Problem.no_direction
  expect read_call("N 45°3o' E 120 ft") fails Problem.no_direction
  expect read_call("So. ten degrees East 120 ft") fails Problem.part_direction
  expect read_call("N 10 E 50 ft to a pin, E 20 ft") fails Problem.two_directions
  expect read_call("N 91 E 10") fails Problem.bad_angle
  expect read_call("N 10°60' E 10") fails Problem.bad_angle
  expect read_call("N 10°30'60\" E 10") fails Problem.bad_angle
  expect read_call("N 10 E") fails Problem.no_distance
  expect read_call("N 10 E 12 varas") fails Problem.no_distance
  expect read_call("N 10 E 123,45 m") fails Problem.no_distance
  expect read_call("N 10 E along a 20 foot alley 150 feet") fails Problem.two_distances
  expect read_call("N 12.5 E 1320½ ft to a point 30 feet from the road") fails Problem.two_distances
  expect read_call("N 10 E 50 ft to a pin 6 inches north of the wall") fails Problem.two_distances
  expect read_call("N 10 E 50 ft to a pin, continuing by the wall 6 in") fails Problem.two_distances
  expect read_call("N 10 E 50 ft to a pin and 6 inches more") fails Problem.two_distances
  expect read_call("N 10 E 50 ft to a pin and 20 more feet") fails Problem.two_distances
  expect read_call("N 10 E 50 to a pin and 20 to the brook") fails Problem.two_distances
  expect read_call("N 10 E 7 rods and a half to a stone") fails Problem.two_distances
  expect read_call("N 10 E three chains 20 links") fails Problem.two_distances
  expect read_call("N 10 E 0 ft") fails Problem.bad_distance
  expect read_call("N 10 E 1.2.3 ft") fails Problem.bad_distance
  expect read_call("along a curve, chord N 10 E 50 ft") fails Problem.curve
  expect read_call("Beginning at a pin, N 10 E 50 ft") fails Problem.remark_has_call
}

test "a call reads back from its own text" (quadrant: u8, seconds: u16, hundredths: u16) {
  (from, toward) = [("N", "E"), ("S", "E"), ("S", "W"), ("N", "W")][Int(quadrant) % 4]
  angle = "{seconds / 900}°{seconds / 60 % 60}'{seconds % 60}\""
  text = "{from} {angle} {toward} {hundredths / 100 + 1}.{Int(hundredths % 100).zero_pad(2)} ft"
  expect read_call(text)?.text() == text
}

test "no text makes the reader panic" (text: Text) {
  _ = read_call("N 1{text}") catch _ { none }
}
