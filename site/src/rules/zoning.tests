import ./boundary { Need }
import ./distances { all_round }
import ./helpers { described, holds_at, zoned }
import ./holds { nothing_held }
import ./marks { unmarked }
import ./sample_lots { plain_lot }

fn feet_of(boundary: Boundary) -> List<Int> { boundary.needs.map(need => need.hundredths / 100) }

test "a deed line needs what its partner does, wherever the deed begins and whichever way it runs" {
  same = zoned(plain_lot, plain_lot, "srsf")
  expect feet_of(same.survey) == [10, 30, 10, 25] and feet_of(same.drawn()) == [10, 30, 10, 25]

  backward = zoned("S 88° E 100\nN 2° E 150\nN 88° W 100\nS 2° W 150", plain_lot, "srsf")
  expect feet_of(backward.drawn()) == [25, 10, 30, 10]

  split = zoned("S 150\nW 40\nW 60\nN 150\nE 100", plain_lot, "srsf")
  expect feet_of(split.drawn()) == [10, 25, 25, 10, 30]
  expect split.drawn().needs.all(need => need.basis == :own)
}

test "a deed line with several partners needs the greatest of theirs, and not of the three" {
  zoning = zoned(plain_lot, "N 70\nN 80\nE 100\nS 150\nW 100", each("fsrsf", "sfrsf"))
  expect zoning.drawn().needs[0]
    == Need { hundredths: 2500, kind: :front, basis: :several_partners }
}

test "a deed line with no partner needs the greatest of the three, though no line is of that kind" {
  clipped = "N 130\nN 45° E 28.28\nE 80\nS 150\nW 100"
  zoning = zoned(clipped, plain_lot, "sssf", held: holds_at([0]))
  expect zoning.drawn().needs[1] == Need { hundredths: 3000, basis: :no_partner }
  expect feet_of(zoning.drawn()) == [10, 30, 10, 10, 25]
}

test "a position that's upside down has its front at the street too" {
  zoning = zoned("N 100\nE 150\nS 100\nW 150", plain_lot, "srsf")
  positions = zoning.positions.map(it => it.boundary)
  expect Set.of(positions.map(feet_of)).size == 2
  for position in positions {
    for i, line in position.outline.lines() {
      expect (line.middle().y.abs() < 0.01) == (position.needs[i].hundredths == 2500)
    }
  }
}

test "a gap needs the greater of its first and last lines' distances" {
  (kinds, feet) = each(("srsf", 25), ("fsrs", 25), ("rsfs", 30), ("sfrs", 10))
  zoning = zoned(plain_lot, plain_lot, kinds)
  expect zoning.survey.gap.hundredths == feet * 100 and zoning.drawn().gap.hundredths == feet * 100
}

test "marks are needed if any one distance differs from the others" {
  comparison = Comparison(described(plain_lot), described(plain_lot), nothing_held)
  var required = all_round(10.00)
  expect Zoning.of(comparison, required, unmarked) is not none
  required.from(each(Kind.front, Kind.side, Kind.rear)) = 10.01
  expect Zoning.of(comparison, required, unmarked) is none
}

// Its arms are 20 feet wide and 10 apart, and the west side of each faces west.
test "a deed line doesn't take the distance of a line that's behind the one it runs along" {
  u_shape = "N 300\nE 20\nS 250\nE 10\nN 250\nE 20\nS 300\nW 50"
  zoning = zoned(u_shape, u_shape, "fsssssss")
  expect feet_of(zoning.drawn()) == feet_of(zoning.survey)
}

test "a deed line runs along a front that's set back from the side before it" {
  survey = "N 147\nE 100\nS 150\nW 60\nN 3\nW 40"
  zoning = zoned("N 150\nE 100\nS 150\nW 62\nW 38", survey, "sssssf", held: holds_at([1]))
  expect zoning.drawn().needs[3] == Need { hundredths: 2500, kind: :front, basis: :other_line }
}
