// What the browser saves: the lot that's on the counter, and the town's rule, which outlasts it.
import json { Json }
import ./lot { Lot, RequiredFeet }

pub type Counter { pub lot: Lot, last_typed: RequiredFeet? = none }
  // Only typing a distance changes the one that's remembered, so opening another lot can't.
  claim every method except [type_required] { @last_typed == old @last_typed }

pub Counter is Json

pub fn Counter.new(lot: Lot) -> Counter {
  claim result.last_typed is none

  Counter { lot }
}

// It keeps its own distance, as an example has to.
pub fn Counter.open(edit self, lot: Lot) {
  claim identical(@lot, lot)

  @lot = lot
}

pub fn Counter.type_required(edit self, feet: RequiredFeet) {
  claim @last_typed == feet and @lot.required == feet

  @lot.required = feet
  @last_typed = feet
}

pub fn Counter.blank_lot(self) -> Lot {
  claim result.required == (@last_typed else @lot.required)

  Lot { required: @last_typed else @lot.required }
}

// The page used to save a bare lot, whose distance counts as typed, and its building as confirmed.
pub fn read_saved(text: Str) -> Counter? {
  if json.try_decode<Counter>(text) is some(counter) { return counter }
  lot = json.decode_saved<Lot>(text) catch _ { return none }
  Counter { lot: lot.confirmed(), last_typed: lot.required }
}
