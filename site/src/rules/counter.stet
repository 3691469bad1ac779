// What the browser saves: the lot that's on the counter, and the town's rule, which outlasts it.
import json { Json }
import ./distances { Kind, RequiredFeet }
import ./lot { Lot }

pub type Counter { pub lot: Lot, last_typed: Map<Kind, RequiredFeet> = Map() }
  // Only typing a distance changes those that are remembered, so opening another lot can't.
  claim every method except [type_required] { @last_typed == old @last_typed }

pub Counter is Json {
  is_saved = true
  version = 2
  fn upgrade(take old: CounterV1) -> Counter { typed_for_all(old.lot, old.last_typed) }
}

// This is how it was saved while the page had one distance.
data CounterV1 { lot: Lot, last_typed: RequiredFeet? = none }
pub CounterV1 is Json

fn typed_for_all(lot: Lot, typed: RequiredFeet?) -> Counter {
  feet = typed else return Counter(lot)
  Counter { lot, last_typed: Map.of(Kind.all, kind => (kind, feet)) }
}

pub fn Counter.new(lot: Lot) -> Counter {
  claim result.last_typed.size == 0

  Counter { lot }
}

// It keeps its own distances, as an example has to.
pub fn Counter.open(edit self, lot: Lot) {
  claim identical(@lot, lot)

  @lot = lot
}

pub fn Counter.type_required(edit self, kind: Kind, feet: RequiredFeet) {
  claim @last_typed.get(kind) == feet and @lot.required.from(kind) == feet
  claim every other: Kind {
    other == kind
      or (@last_typed.get(other) == (old @last_typed).get(other)
        and @lot.required.from(other) == (old @lot.required).from(other))
  }

  @lot.required.from(kind) = feet
  @last_typed[kind] = feet
}

pub fn Counter.blank_lot(self) -> Lot {
  claim every kind: Kind {
    result.required.from(kind) == (@last_typed.get(kind) else @lot.required.from(kind))
  }

  claim result.marks.made_on.is_empty()

  var required = @lot.required
  for kind in Kind.all {
    if @last_typed.get(kind) is some(feet) { required.from(kind) = feet }
  }

  Lot { required }
}

// The page used to save a bare lot, whose one distance counts as typed, and its building as
// confirmed.
pub fn read_saved(text: Str) -> Counter? {
  if json.try_decode<Counter>(text) is some(counter) { return counter }
  lot = json.decode_saved<Lot>(text) catch _ { return none }
  typed_for_all(lot.confirmed(), lot.required.side)
}
