// The calls of the lots that several files' tests use.
import ../wording
import ./point { Point }
import ./ring { Ring }

// Its lines run clockwise from the southwest corner, and it's 100 feet wide and 150 deep.
pub const plain_lot = "N 150\nE 100\nS 150\nW 100"

// These are the plain lot, but 4 feet narrower, and 4 feet shallower.
pub const narrow_lot = "N 150\nE 96\nS 150\nW 96"
pub const shallow_lot = "N 146\nE 100\nS 146\nW 100"

// Its gap of 7 feet isn't one that any slip explains.
pub const unclosed_lot = "N 150\nE 100\nS 143\nW 100"

// It comes back to within 0.01 feet of its beginning, but crosses its own first line on the way.
pub const crossed_lot = "N 150\nE 50\nS 50\nW 100\nS 100\nE 49.99"

// The first fits over the second about as well along its sides as along its front and back.
pub const upright_square = "N 120\nE 120\nS 120\nW 120"
pub const leaning_square = "N 2° E 120\nE 120\nS 2° W 120\nW 120"

// The second is the first with a wide gap of 5 feet, which still closes to 1 in 1,000.
pub const large_square = "N 1320\nE 1320\nS 1320\nW 1320"
pub const gapped_square = "N 1320\nE 1320\nS 1320\nW 1315"

pub fn calls_round(corners: [Point]) -> Text {
  Ring(corners).edges.map(edge => wording.call_along(edge)).join("\n")
}

// It's 150 feet deep. The `errors` move each corner by up to `feet`, both east and north.
pub fn rough_rectangle(width: F64, errors: [i8], feet: F64) -> Text {
  var corners =
    [(0.0, 0.0), (0.0, 150.0), (width, 150.0), (width, 0.0)].map(((x, y)) => Point { x, y })

  for i, edit corner in corners {
    corner += Point { x: F64(errors[2 * i]), y: F64(errors[2 * i + 1]) } * (feet / 128.0)
  }

  calls_round(corners)
}
