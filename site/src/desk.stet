// The lot that's on the counter, what follows from it, and each change that the clerk can make.
import storage
import ./examples
import ./rules/building { Building, first_proposal }
import ./rules/closure { Standard }
import ./rules/comparison { Comparison }
import ./rules/counter { Counter, read_saved }
import ./rules/description { Correction, Description }
import ./rules/distances { Kind, RequiredFeet }
import ./rules/explanation { Explanation, explanations_for }
import ./rules/ground { Ground, ground_of }
import ./rules/holds { nothing_held }
import ./rules/lot { Lot }
import ./rules/pairing { CornerPair }
import ./rules/point { Point }
import ./rules/review { Review }
import ./rules/source { Source }
import ./rules/zoning { Zoning }

live store = storage.slot("lot", Counter(examples.orchard_lane), from_text: read_saved)

pub live lot = @store.value.lot

// Each part has a value of its own, so that a change to another doesn't redo what follows from it.
live deed_entry = @lot.deed
live survey_entry = @lot.survey
live held = @lot.held
live marks = @lot.marks
pub live required = @lot.required

pub live deed = Description(@deed_entry)
pub live survey = Description(@survey_entry)

live comparison = Comparison(@deed, @survey, @held)

pub live wide_gaps = @comparison.wide
pub live overlay = @comparison.overlay
pub live differences = @comparison.differences

pub live kinds = @marks.on(@survey.outline)
live zoning = Zoning.of(@comparison, @required, @marks)

// How far the building has been dragged. That isn't saved until it's dropped.
var drag: Point? = none

pub live is_dragging = @drag is not none

pub live building: Building? = match @drag {
  some(by) => @lot.building?.moved(by, @survey.outline)
  none => @lot.building
}

pub live footprint = @building?.footprint(@survey.outline)

pub live needs_confirming = @building?.is_confirmed_on(@survey.outline) == false

pub live review: Review? = match (@building, @zoning) {
  (some(proposed), some(zoned)) => Review.of(proposed, zoned)
  else => none
}

// Moving the building changes its review but not this, so the ground isn't redone under a drag.
live has_decision = @review is not none

pub live ground: Ground? = match @zoning {
  some(zoned) if @has_decision => ground_of(zoned)
  else => none
}

live deed_explanations = explanations_for(@deed, @survey)
live survey_explanations = explanations_for(@survey, @deed)

pub fn explanations(source: Source) -> List<Explanation> {
  if source == :deed { @deed_explanations } else { @survey_explanations }
}

pub fn description(source: Source) -> Description {
  if source == :deed { @deed } else { @survey }
}

pub fn blank_lot() -> Lot { @store.value.blank_lot() }

pub fn replace(next: Lot) { @store.change(it => it.open(next)) }
pub fn rename(name: Str) { @store.change(it => it.lot.name = name) }

// The corners that were held are let go, since their letters or numbers may now be other corners'.
pub fn set_text(source: Source, text: Str) {
  @store.change(it => {
    it.lot.entry(source).text = text
    it.lot.held = nothing_held
  })
}

pub fn set_standard(source: Source, standard: Standard) {
  @store.change(it => it.lot.entry(source).standard = standard)
}

pub fn accept(source: Source, corrections: [Correction]) {
  acceptance = description(source).accepting(corrections)
  @store.change(it => it.lot.entry(source).accepted = acceptance)
}

pub fn withdraw(source: Source) { @store.change(it => it.lot.entry(source).accepted = none) }

// A hold whose corners aren't now a pair is forgotten, since the clerk has no way to let it go.
pub fn hold(pair: CornerPair) {
  paired = @overlay?.corners else []
  @store.change(it => it.lot.held = it.lot.held.among(paired).holding(pair))
}

pub fn let_go(pair: CornerPair) {
  paired = @overlay?.corners else []
  @store.change(it => it.lot.held = it.lot.held.among(paired).without(pair))
}

pub fn set_required(kind: Kind, feet: RequiredFeet) {
  @store.change(it => it.type_required(kind, feet))
}

pub fn mark(line: Int, kind: Kind) {
  outline = @survey.outline
  @store.change(it => it.lot.marks.mark(outline, line, kind))
}

pub fn mark_rest_as_sides() {
  outline = @survey.outline
  @store.change(it => it.lot.marks.mark_rest_as_sides(outline))
}

pub fn set_building(proposed: Building?) { @store.change(it => it.lot.building = proposed) }
pub fn propose_building() { set_building(first_proposal(@survey.outline)) }
pub fn confirm_building() { set_building(@lot.building?.confirmed_on(@survey.outline)) }
pub fn move_building(by: Point) { set_building(@lot.building?.moved(by, @survey.outline)) }
pub fn drag_building(by: Point?) { @drag = by }

pub fn drop_building() {
  if @drag is some(by) { move_building(by) }
  @drag = none
}
