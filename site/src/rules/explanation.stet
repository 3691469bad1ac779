// Looks for the copying errors that would account for an outline's gap.
import ./call { Call }
import ./closure { allowed_gap, closure_of }
import ./description { Correction, Description, corrected }
import ./fit { close_call }
import ./fitting { Fitting }
import ./outline { Outline }
import ./point { Point }
import ./slip { slips_in }

// `outline` is what the corrected calls would draw. If there's another description to check it
// against, `support` says how well the two would agree.
pub data Explanation { corrections: List<Correction>, outline: Outline, support: Support? }
pub data Support { misfit: F64, agreeing_corners: Int }

// Checking against the other description is slow, so only those that close best are checked.
const most_checked = 12
const most_offered = 3

// Returns the likeliest first. Two slips at once are only tried if no single one will do, since
// among so many pairs, some close by chance.
pub fn explanations_for(subject: Description, other: Description) -> List<Explanation> {
  claim result.all(it => is_sound(it, subject))
  claim subject.condition == :open or result.is_empty()
  claim subject.unread is none or result.is_empty()

  if subject.condition != :open or not subject.corrections.is_empty() { return [] }
  changes = changes_in(subject.written)
  var found = closing(singles(changes, subject.outline), subject, other)
  if found.is_empty() { found = closing(pairs(changes, subject), subject, other) }

  found.sort_by(it => it.support?.misfit else 0.0)
  found.truncate(most_offered)
  found
}

// Its outline comes from its corrections alone, and closes to the description's own standard. It
// doesn't do so just by being longer, and so being allowed a wider gap.
spec fn is_sound(explanation: Explanation, subject: Description) -> Bool {
  outline = explanation.outline
  outline.courses == corrected(subject.written, explanation.corrections).map(call => call.course)
    and outline.gap().length() <= outline.perimeter() / F64(subject.standard)
    and (outline.gap().length() <= subject.outline.perimeter() / F64(subject.standard)
      or outline.gap().length() <= subject.outline.gap().length() / 2.0)
}

// Whether the other description clearly favors the first of several explanations.
pub fn has_favorite(explanations: [Explanation]) -> Bool {
  [first, second, ..] = explanations else return false
  (some(best), some(next)) = (first.support, second.support) else return false
  best.misfit + close_call < next.misfit
}

// `shift` is how far a correction would move the end of the outline.
data Change { correction: Correction, shift: Point }
data Candidate { corrections: List<Correction>, gap: F64 }

fn changes_in(calls: [Call]) -> List<Change> {
  var changes = List<Change>()
  for index, call in calls {
    for (slip, meant) in slips_in(call) {
      shift = meant.course.step() - call.course.step()
      changes.push(Change { correction: Correction { call: index, slip }, shift })
    }
  }

  changes
}

fn singles(changes: [Change], outline: Outline) -> List<Candidate> {
  needed = outline.gap().to - outline.gap().from
  changes.map(it => Candidate { corrections: [it.correction], gap: it.shift.distance_to(needed) })
}

// There are a great many pairs, so those that are far from closing are dropped at once.
fn pairs(changes: [Change], subject: Description) -> List<Candidate> {
  needed = subject.outline.gap().to - subject.outline.gap().from
  reach = 10.0 * allowed_gap(subject.outline, subject.standard)
  var candidates = List<Candidate>()
  for i, first in changes {
    for second in changes[i + 1..] {
      gap = (first.shift + second.shift).distance_to(needed)
      if gap <= reach and first.correction.call != second.correction.call {
        candidates.push(Candidate { corrections: [first.correction, second.correction], gap })
      }
    }
  }

  candidates
}

// Draws each candidate in full, and keeps it only if it really does close.
fn closing(candidates: [Candidate], subject: Description, other: Description) -> List<Explanation> {
  claim result.all(it => is_sound(it, subject))

  var found = List<Explanation>()
  for candidate in candidates.sorted_by(it => it.gap) {
    if found.size == most_checked { break }
    corrections = candidate.corrections
    outline = Outline(corrected(subject.written, corrections).map(call => call.course))
    if narrows_gap(outline, subject) and closure_of(outline, subject.standard) == :closed {
      found.push(Explanation { corrections, outline, support: support_for(outline, other) })
    }
  }

  found
}

// The same swap in two opposite sides leaves the gap as it was, however much it adds to the lot.
fn narrows_gap(outline: Outline, subject: Description) -> Bool {
  gap = outline.gap().length()
  gap <= allowed_gap(subject.outline, subject.standard)
    or gap <= subject.outline.gap().length() / 2.0
}

fn support_for(outline: Outline, other: Description) -> Support? {
  if not other.is_comparable() { return none }
  best = Fitting(outline, other.outline).best
  Support { misfit: best.misfit, agreeing_corners: best.agreeing_corners }
}
