import random
import ./comparison { Comparison }
import ./distances { all_round }
import ./helpers { described, holds_at }
import ./holds { Holds, nothing_held }
import ./marks { unmarked }
import ./outline { Outline }
import ./ring { Ring }
import ./sample_lots {
  large_square, narrow_lot, plain_lot, rough_rectangle, unclosed_lot, upright_square,
}

const southwest = holds_at([0])

fn at_ten_feet(comparison: Comparison) -> Zoning {
  Zoning.of(comparison, all_round(10.00), unmarked) else panic("both can be read")
}

// The house is 30 feet across, and has to keep 10 feet from each line.
fn verdict_on(from_west: F64, deed_text: Str, survey_text: Str, held: Holds) -> Verdict {
  (deed, survey) = (described(deed_text), described(survey_text))
  house = Building { width: 40.0, depth: 30.0, along: 50.0, inward: from_west }
  review =
    Review.of(house.confirmed_on(survey.outline), at_ten_feet(Comparison(deed, survey, held)))
  review?.verdict else panic("both can be read")
}

test "a house by the disputed strip goes to a surveyor, whichever description is the narrow one" {
  (deed, survey) = each((narrow_lot, plain_lot), (plain_lot, narrow_lot))
  expect verdict_on(56.0, deed, survey, southwest) == :clear
  expect verdict_on(56.1, deed, survey, southwest) == :needs_surveyor
  expect verdict_on(60.0, deed, survey, southwest) == :needs_surveyor
  expect verdict_on(60.1, deed, survey, southwest) == :too_close
}

test "a house isn't cleared just because the strip was drawn on its far side" {
  expect verdict_on(12.0, narrow_lot, plain_lot, nothing_held) == :needs_surveyor
  expect verdict_on(12.0, narrow_lot, plain_lot, southwest) == :clear
  expect verdict_on(14.0, narrow_lot, plain_lot, nothing_held) == :clear
  expect verdict_on(10.2, "N 150\nE 99.5\nS 150\nW 99.5", plain_lot, nothing_held)
    == :needs_surveyor
}

test "a position that fits nearly as well is a rival too" {
  survey = "N 150\nE 100\nS 150.1\nW 100"
  expect verdict_on(12.0, narrow_lot, survey, nothing_held) == :needs_surveyor
  expect verdict_on(10.2, "N 150\nE 99.5\nS 150\nW 99.5", survey, nothing_held) == :needs_surveyor
}

test "no errors of inches clear a house that's too close if either side has moved" (
  errors: [i8; 8],
  extra: u8,
) {
  moved_by = 3.0 + F64(extra) / 16.0
  survey = rough_rectangle(96.0 + moved_by, errors, 0.3)

  // The house is 8 feet from the deed's west line if that side moved, or else from its east line.
  from_west = each(moved_by + 8.0, 96.0 - 8.0 - 30.0)
  expect verdict_on(from_west, narrow_lot, survey, nothing_held) == :needs_surveyor
  expect verdict_on(40.0, narrow_lot, survey, nothing_held) == :clear
}

test "a house isn't turned down just because the strip was drawn on its near side" {
  expect verdict_on(8.0, plain_lot, narrow_lot, nothing_held) == :needs_surveyor
  expect verdict_on(8.0, plain_lot, narrow_lot, southwest) == :too_close
  expect verdict_on(5.0, plain_lot, narrow_lot, nothing_held) == :too_close
}

test "nothing is decided from an outline that doesn't close" {
  expect verdict_on(35.0, unclosed_lot, plain_lot, nothing_held) == :needs_surveyor
  expect verdict_on(1.0, plain_lot, unclosed_lot, nothing_held) == :needs_surveyor
}

// The survey's north and south lines are 2° out of square, so the deed could be laid along those or
// along its sides. Turned the second way, its east line comes about 3 feet nearer to the house.
test "holding a corner doesn't clear a house whose result depends on the deed's turn" {
  skewed = "N 120\nN 88 E 120\nS 120\nS 88 W 120"
  held = each(nothing_held, southwest)
  expect verdict_on(78.0, upright_square, skewed, held) == :needs_surveyor
  expect verdict_on(70.0, upright_square, skewed, held) == :clear
}

// The outline with its gap taken up by one line, so that the corners after it move, or those
// before.
fn mended(outline: Outline, line: Int, moves_later: Bool) -> Ring {
  step = outline.gap().to - outline.gap().from
  Ring(List.filled_by(outline.courses.size, i => {
    outline.points[i] + step * (F64(Int(i > line)) - F64(Int(not moves_later)))
  }))
}

test "a house that's cleared stays clear, whichever line a gap of over a foot is really in" (
  seed: u32,
) {
  var rng = random.new(seed), lengths = [1320.0; 4]
  lengths[rng.below(4)] += F64(rng.between(101, 500))
    / (if rng.chance(0.5) { 100.0 } else { -100.0 })
  gapped = described("N {lengths[0]}\nE {lengths[1]}\nS {lengths[2]}\nW {lengths[3]}")
  sound = described(large_square)
  is_deeds = rng.chance(0.5)
  comparison = if is_deeds {
    Comparison(gapped, sound, nothing_held)
  } else {
    Comparison(sound, gapped, nothing_held)
  }

  overlay = comparison.overlay else panic("both can be read")
  positions = if is_deeds { overlay.positions.map(it => it.outline) } else { [overlay.survey] }

  var house = Building { width: 40.0, depth: 30.0, line: rng.below(4), along: 500.0 }.confirmed_on(
    overlay.survey
  )

  // It's moved in until it's only just cleared.
  zoning = at_ten_feet(comparison)
  while Review.of(house, zoning)?.verdict != :clear {
    house.inward += 0.5
    expect house.inward <= 21.0
  }

  corners = house.footprint(overlay.survey) else panic("the survey has four lines")
  for position in positions {
    for choice in 0..8 {
      boundary = mended(position, choice / 2, choice % 2 == 0)
      expect corners.all(corner => boundary.distance_to(corner) >= 9.999)
    }
  }
}
