import random { Rng }
import ./course { Course, Turn, foot, quarter_turn }
import ./helpers { outline_of }
import ./point { Point }

// One line of a rectangle that's walked clockwise. It's from `from` to `to` feet along its `side`.
data Piece { side: Int, from: Int, to: Int }

// Each side is staked at random, at least 8 feet apart.
fn any_pieces(edit rng: Rng, width: Int, depth: Int) -> List<Piece> {
  var pieces = List<Piece>()
  for side, length in [depth, width, depth, width] {
    var from = 0
    while from < length {
      stake = from + rng.between(8, 120)
      to = if stake > length - 8 { length } else { stake }
      pieces.push(Piece { side, from, to })
      from = to
    }
  }

  pieces
}

fn drawn(pieces: [Piece], start: Point, turn: Turn, is_backward: Bool) -> Outline {
  outline = outline_of(pieces.map(it => (90 * it.side, it.to - it.from)))
  courses = outline.courses.map(it => it.turned(turn))
  Outline(
    if is_backward { courses.reversed().map(it => it.reversed()) } else { courses },
    start: start,
  )
}

// A lot can be so narrow that its far side is as near as a partner may be.
test "a deed line needs the greatest distance of the lines that it runs along for over a foot" (
  seed: u32,
  turn: Turn,
  is_backward: Bool,
) {
  var rng = random.new(seed)
  (width, depth) = (rng.between(16, 60), rng.between(150, 250))
  (of_deed, of_survey) = (any_pieces(edit rng, width, depth), any_pieces(edit rng, width, depth))
  required = Distances { front: 25.00, side: 10.00, rear: 30.00 }
  kinds = of_survey.map(_ => some(Kind.all[rng.below(3)]))
  survey = marked_boundary(drawn(of_survey, Point {}, turn, false), kinds, required)

  // The deed lies a few feet east, so its north side's stakes are farther on, and its south's less.
  east = rng.between(0, 3)
  start = Course { azimuth: quarter_turn, length: foot }.turned(turn).step() * F64(east)
  needs = paired_boundary(drawn(of_deed, start, turn, is_backward), survey, required).needs
  for i, piece in of_deed {
    shift = [0, east, 0, -east][piece.side]
    var greatest = Need { hundredths: 1 }
    for j, other in of_survey {
      shared = min(piece.to + shift, other.to) - max(piece.from + shift, other.from)
      is_greater = survey.needs[j].hundredths > greatest.hundredths
      if other.side == piece.side and shared > 1 and is_greater { greatest = survey.needs[j] }
    }

    need = needs[if is_backward { needs.size - 1 - i } else { i }]
    expect (need.hundredths, need.kind) == (greatest.hundredths, greatest.kind)
  }
}
