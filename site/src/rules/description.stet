// A deed or a survey: what the clerk entered, and the outline that it describes.
import json { Json }
import ./call { Call }
import ./closure { Standard, closure_of }
import ./outline { Outline }
import ./slip { Slip }
import ./transcript { Unread, read_transcript }

pub data Correction { call: Int, slip: Slip }
pub Correction is Json

// An explanation is accepted for one list of calls. It doesn't apply once any of them is changed,
// since the change may have been the real cure.
pub data Acceptance { calls: List<Text>, corrections: List<Correction> }
pub Acceptance is Json

pub data Entry { text: Text = "", standard: Standard, accepted: Acceptance? = none }
pub Entry is Json

pub type Condition = empty | unreadable | open | tangled | closed

pub type Description {
  pub readonly written: List<Call>,
  pub readonly unread: Unread?,
  pub readonly standard: Standard,
  pub readonly corrections: List<Correction>,
  pub readonly calls: List<Call>,
  pub readonly outline: Outline,
  pub readonly condition: Condition,
}
  // The outline follows the calls, and each is as it was written unless it has a correction.
  claim @calls.size == @written.size and @outline.courses == @calls.map(call => call.course)
  claim every i, call in @calls { call == @written[i] or @corrections.any(it => it.call == i) }
  // It's only called closed if all of it was read, and its gap is within the standard.
  claim if @condition == :closed {
    @unread is none and @outline.gap().length() <= @outline.perimeter() / F64(@standard)
  }
  claim @condition != :closed or @calls.size >= 3
  // One that was all read, and falls short of the standard, is called open. Any other isn't.
  claim (@condition == :open)
    == (@unread is none
      and @calls.size > 0
      and not (@calls.size >= 3
        and @outline.gap().length() <= @outline.perimeter() / F64(@standard)))
  // One with a refused passage says so, and isn't corrected.
  claim if @unread is not none { @condition == :unreadable and @corrections.is_empty() }

pub fn Description.new(entry: Entry) -> Description {
  claim result.standard == entry.standard
  claim if read_transcript(entry.text) returns transcript {
    result.unread == transcript.unread and result.written == transcript.calls
  }

  claim if result.unread is none and closure_of(result.outline, entry.standard) returns closure {
    (result.condition == :closed) == (closure == :closed)
  }

  // Nothing is corrected unless the clerk has accepted it.
  claim result.corrections.is_empty() or entry.accepted?.corrections == result.corrections

  // An acceptance is applied while the calls are those that it was given for, and only then.
  claim if entry.accepted is some(accepted)
      and result.accepting(accepted.corrections) returns current {
    if current.calls != accepted.calls {
      result.corrections.is_empty()
    } else if result.unread is none
        and accepted.corrections.all(it => 0 <= it.call < result.written.size) {
      result.corrections == accepted.corrections
    }
  }

  claim is_corrected(result.calls, result.written, result.corrections)

  transcript = read_transcript(entry.text)
  (written, unread) = (transcript.calls, transcript.unread)
  corrections = if unread is none { corrections_for(written, entry.accepted) } else { [] }
  calls = corrected(written, corrections)
  outline = Outline(calls.map(call => call.course))
  condition = condition_of(outline, entry.standard, is_read: unread is none)
  Description { written, unread, standard: entry.standard, corrections, calls, outline, condition }
}

// There's enough of it to draw against another, even if it doesn't close.
pub fn Description.is_comparable(self) -> Bool { @unread is none and @calls.size >= 3 }

pub fn Description.written_outline(self) -> Outline { Outline(@written.map(call => call.course)) }

pub fn Description.accepting(self, corrections: [Correction]) -> Acceptance {
  Acceptance { calls: @written.map(call => call.text()), corrections }
}

pub fn corrected(calls: [Call], corrections: [Correction]) -> List<Call> {
  claim result.size == calls.size
  claim every i, call in calls { result[i] == call or corrections.any(it => it.call == i) }
  claim is_corrected(result, calls, corrections)

  List.filled_by(calls.size, i => {
    correction = corrections.first_where(it => it.call == i)
    correction?.slip.applied_to(calls[i]) else calls[i]
  })
}

// A call that has a correction is what that slip makes of it, unless the slip can't be made there.
spec fn is_corrected(calls: [Call], written: [Call], corrections: [Correction]) -> Bool {
  calls.size == written.size and every i, call in written {
    if corrections.first_where(it => it.call == i) is some(correction)
        and correction.slip.applied_to(call) returns meant {
      calls[i] == (meant else call)
    }
  }
}

fn corrections_for(calls: [Call], accepted: Acceptance?) -> List<Correction> {
  acceptance = accepted else return []
  applies = acceptance.calls == calls.map(call => call.text())
    and acceptance.corrections.all(it => 0 <= it.call < calls.size)
  if applies { acceptance.corrections } else { [] }
}

fn condition_of(outline: Outline, standard: Standard, is_read: Bool) -> Condition {
  if not is_read { return :unreadable }
  if outline.courses.is_empty() { return :empty }
  match closure_of(outline, standard) {
    :closed => :closed
    :open => :open
    :tangled => :tangled
  }
}
