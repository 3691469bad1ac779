import ./helpers { outline_of, rectangle }

fn block(west: F64, south: F64, east: F64, north: F64) -> List<Point> {
  [(west, south), (east, south), (east, north), (west, north)].map(((x, y)) => Point { x, y })
}

fn distances(siting: Siting) -> List<Int> { siting.clearances.map(it => it.hundredths) }

test "the required distance is met exactly, but not by rounding up" {
  exact = Siting(block(10.0, 20.0, 70.0, 110.0), rectangle(100, 150))
  expect distances(exact) == [1000, 4000, 3000, 2000] and exact.meets(1000)

  nearly = Siting(block(9.996, 20.0, 70.0, 110.0), rectangle(100, 150))
  expect distances(nearly)[0] == 999 and not nearly.meets(1000)
}

test "a corner of the lot can come nearest to the middle of a wall" {
  dented = outline_of([(0, 100), (135, 50), (45, 50), (180, 100), (270, 71)])
  expect distances(Siting(block(15.0, 20.0, 55.0, 60.0), dented))[1..3] == [464, 464]
}

test "being far from every line isn't enough" {
  expect not Siting(block(200.0, 20.0, 240.0, 50.0), rectangle(100, 150)).meets(1000)

  covering = Siting(block(-50.0, -50.0, 200.0, 200.0), rectangle(100, 150))
  expect distances(covering) == [0, 0, 0, 0] and not covering.meets(1)
}

test "a building that spans a notch is too close, though all its corners are inside" {
  u_shape =
    outline_of([(0, 100), (90, 40), (180, 70), (90, 20), (0, 70), (90, 40), (180, 100), (270, 100)])
  siting = Siting(block(20.0, 50.0, 80.0, 70.0), u_shape)
  expect siting.is_inside and not siting.meets(1)
}
