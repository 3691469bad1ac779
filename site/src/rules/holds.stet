// The pairs of corners that the clerk has held, as being the same spot on the ground.
import json { Json }
import ./baseline { Baseline }
import ./pairing { CornerPair }

// They're kept in the deed's order, so nothing can tell which was held first.
pub type Holds { pub readonly pairs: List<CornerPair> = [] }
  claim @pairs.size <= 2
  claim if @pairs.size == 2 { @pairs[0].deed < @pairs[1].deed }

pub Holds is Json

pub const nothing_held = Holds {}

pub fn Holds.of(pair: CornerPair?) -> Holds { Holds { pairs: [pair else return nothing_held] } }

pub fn Holds.baseline(self) -> Baseline? {
  [first, second] = @pairs else return none
  Baseline { first, second }
}

pub fn Holds.can_hold(self, pair: CornerPair) -> Bool {
  @pairs.size < 2 and @pairs.all(it => it.deed != pair.deed)
}

pub fn Holds.holding(self, pair: CornerPair) -> Holds {
  // No hold replaces another, and no third is taken.
  claim every it in @pairs { result.pairs.has(it) }
  claim if @pairs.size == 2 { result == self }

  if not @can_hold(pair) { return self }
  other = @pairs.first() else return Holds.of(pair)
  Holds { pairs: if other.deed < pair.deed { [other, pair] } else { [pair, other] } }
}

pub fn Holds.without(self, pair: CornerPair) -> Holds {
  Holds { pairs: @pairs.filter(it => it != pair) }
}

// Accepting an explanation can unpair corners that were held.
pub fn Holds.among(self, paired: [CornerPair]) -> Holds {
  claim every it: CornerPair { result.pairs.has(it) == (@pairs.has(it) and paired.has(it)) }

  Holds { pairs: @pairs.filter(it => paired.has(it)) }
}

// Any two corners can be held, in either order. Letting one go leaves just what holding the other
// would have.
pub proof fn order_changes_nothing(one: CornerPair, other: CornerPair) {
  require one.deed != other.deed

  spec both = nothing_held.holding(one).holding(other)
  claim both.pairs.has(one) and both.pairs.has(other) and both.baseline() is not none
  claim both == nothing_held.holding(other).holding(one)
  claim both.without(one) == nothing_held.holding(other)
  claim both.without(other) == nothing_held.holding(one)
}
