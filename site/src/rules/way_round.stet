// Chooses which way round a deed lies on a survey: upright, sideways, upside down or any other.
import ./closure { closure_of, land_of }
import ./course { Turn, swing_between }
import ./fit { Fit, closest_of, largest_usual_turn }
import ./outline { Outline }
import ./slicing { unshared_land }

// The fits that are turned about as much as `turn`, apart from those that an `earlier` way has.
pub type WayRound { turn: Turn, earlier: List<Turn>, pub readonly fits: List<Fit> }

// A way round is given up if it leaves this many times as much land in strips as another does.
const several_times = 3.0

// A deed's figures are rounded, so strips that are this many feet wide all round count for nothing.
const rounding_feet = 0.5

// A copying error would look like land, so strips only count if both outlines close to this.
const loosest_standard = 200

// A rectangle fits as well upside down, so an unusual turn has to be far better to be chosen. A
// misfit is a logarithm, so at twice another's, every corner can miss by 4 feet where the other's
// miss by 1.
const usual_handicap = 2.0

pub fn WayRound.takes(self, turn: Turn) -> Bool {
  is_near(turn, @turn) and not @earlier.any(it => is_near(turn, it))
}

fn is_near(one: Turn, other: Turn) -> Bool { swing_between(one, other) <= largest_usual_turn }

// The first is the one to draw. Any others fit about as well, at a larger turn.
pub fn likely_ways_round(fits: [Fit], deed: Outline, survey: Outline) -> List<WayRound> {
  ways = with_little_in_strips(ways_among(fits), deed, survey)
  kept = fits.filter(fit => ways.any(way => way.takes(fit.turn)))
  closest = closest_of(kept)
  usual = kept.filter(it => is_near(it.turn, 0))
  if usual.any(it => it.is_about_as_good_as(closest, handicap: usual_handicap)) { return [ways[0]] }

  good = kept.filter(it => it.is_about_as_good_as(closest))
  var likely = List<WayRound>()
  for fit in good.sorted_by(it => (it.turn.abs(), it.deed_corner)) {
    if not likely.any(way => way.takes(fit.turn)) {
      likely.append(ways.filter(way => way.takes(fit.turn)))
    }
  }

  likely
}

// The usual turns are the first way round. Each later one is about the closest fit that's left.
fn ways_among(take fits: List<Fit>) -> List<WayRound> {
  var ways = List<WayRound>(), earlier = List<Turn>(), turn: Turn = 0
  var left = fits
  loop {
    taken = left.filter(it => is_near(it.turn, turn))
    if not taken.is_empty() { ways.push(WayRound { turn, earlier, fits: taken }) }
    left.retain(it => not is_near(it.turn, turn))
    if left.is_empty() { return ways }
    earlier.push(turn)
    turn = closest_of(left).turn
  }
}

fn with_little_in_strips(ways: [WayRound], deed: Outline, survey: Outline) -> List<WayRound> {
  if [deed, survey].any(it => closure_of(it, loosest_standard) != :closed) { return ways }

  // The fit that would be drawn won't do, since it can depend on which corner the deed begins at.
  areas = ways.map(way => {
    laid = closest_of(way.fits).apply(deed, survey)
    unshared_land(land_of(laid), land_of(survey)).sum(piece => piece.area())
  })

  least = areas.min_by(area => area) else panic("there's always a fit")
  too_much = max(several_times * least, rounding_feet * survey.perimeter())
  List.filled_by(ways.size, i => i).filter(i => areas[i] < too_much).map(i => ways[i])
}
