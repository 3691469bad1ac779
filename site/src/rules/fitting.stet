// Finds how to lay a deed over a survey, in two steps.
//
// way_round.stet first says which way round the deed lies, going by its corners and by the land
// that would be left in strips. Of the fits that lie that way round, the corners alone then pick
// the one to draw.
import ./fit { Fit, Match, closest_of, strays_from }
import ./outline { Outline }
import ./runs { each_line, without_stakes }
import ./way_round { likely_ways_round }

// The `rivals` are the other fits that are about as good as the best. `is_in_doubt` says that they
// lay the deed well apart, as when a lot is simply wider, and either side could have moved.
pub data Fitting { best: Fit, rivals: List<Fit>, is_in_doubt: Bool }

pub fn Fitting.new(deed: Outline, survey: Outline) -> Fitting {
  require deed.courses.size > 0, survey.courses.size > 0

  // Stakes have no say in which way round the deed lies, since one side's may match another's.
  bare = Match {
    deed,
    survey,
    deed_runs: without_stakes(deed),
    survey_runs: without_stakes(survey),
  }

  whole = Match { deed, survey, deed_runs: each_line(deed), survey_runs: each_line(survey) }
  ways = likely_ways_round(bare.scored(bare.tries()), deed, survey)

  // They do help to place it, unless they've cut up every line that could lay it that way.
  has_stakes = bare.deed_runs != whole.deed_runs or bare.survey_runs != whole.survey_runs
  fits_by_way = ways.map(way => {
    tries = if has_stakes { whole.tries().filter(it => way.takes(it.turn)) } else { [] }
    if tries.is_empty() { way.fits } else { whole.scored(tries) }
  })

  best_among(fits_by_way[0], fits_by_way.flat_map(it => it), deed, survey)
}

// The best is one of the `drawable` fits, which lie the first way round. Any of the `fits`, which
// include those, can be its rival.
fn best_among(drawable: [Fit], fits: [Fit], deed: Outline, survey: Outline) -> Fitting {
  (closest, leader) = (closest_of(drawable), leader_of(drawable))
  placing = leader.apply(deed, survey)
  close = fits.filter(it => it.is_about_as_close_as(closest))
  is_tied = close.any(it => strays_from(it.apply(deed, survey), placing))
  best = if is_tied {
    nearest_the_beginning(drawable.filter(it => it.is_about_as_close_as(closest)))
  } else {
    leader
  }

  // A deed's figures are rounded, so inches at one corner can't settle a difference of feet.
  lost_by_inches = fits.filter(it => {
    not it.is_about_as_close_as(closest)
      and it.agrees_as_well_as(leader)
      and strays_from(it.apply(deed, survey), placing)
  })

  Fitting {
    best,
    rivals: (close + lost_by_inches).filter(it => it != best),
    is_in_doubt: is_tied or not lost_by_inches.is_empty(),
  }
}

// Several fits often lay the deed in one place, and only arithmetic then tells their misfits apart.
// Ranking them by thousandths lets those tie, so that the page names the earliest corner.
const ranks_in_a_misfit = 1000.0

fn leader_of(fits: [Fit]) -> Fit {
  first_by(fits, it => ((it.misfit * ranks_in_a_misfit).round().to_int_clamped(), it.deed_corner))
}

// If the figures can't decide, the deed is laid by its own point of beginning.
fn nearest_the_beginning(fits: [Fit]) -> Fit {
  first_by(fits, it => (it.deed_corner, it.turn.abs()))
}

fn first_by(fits: [Fit], rank: fn(Fit) -> (Int, Int)) -> Fit {
  fits.min_by(rank) else panic("there's always a fit")
}
