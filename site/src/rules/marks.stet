// Which of the survey's lines the clerk has marked as a front, a side or a rear.
import json { Json }
import ./course { Course }
import ./distances { Kind }
import ./outline { Outline }

// The kinds only mean something on the calls that they were `made_on`, so other files can't read
// them without saying which survey they're for.
pub type Marks { pub readonly made_on: List<Course> = [], kinds: List<Kind?> = [] }
  claim @kinds.size == @made_on.size

pub Marks is Json

pub const unmarked = Marks {}

// The kind of each line. Every line is unmarked while the calls differ from those that were marked.
pub fn Marks.on(self, survey: Outline) -> List<Kind?> {
  claim result.size == survey.courses.size
  claim if @made_on == survey.courses { result == @kinds } else { result.all(it => it is none) }

  if @made_on == survey.courses { @kinds } else { List.filled(survey.courses.size, none) }
}

// Any marks that were made for other calls are forgotten.
pub fn Marks.mark(edit self, survey: Outline, line: Int, kind: Kind) {
  require 0 <= line < survey.courses.size

  claim @made_on == survey.courses
  claim every i, before in (old self).on(survey) {
    @kinds[i] == (if i == line { some(kind) } else { before })
  }

  var kinds = @on(survey)
  kinds[line] = kind
  self = Marks { made_on: survey.courses, kinds }
}

pub fn Marks.mark_rest_as_sides(edit self, survey: Outline) {
  claim @made_on == survey.courses
  claim every i, before in (old self).on(survey) { @kinds[i] == (before else Kind.side) }

  self = Marks { made_on: survey.courses, kinds: @on(survey).map(it => some(it else Kind.side)) }
}

pub fn unmarked_lines(kinds: [Kind?]) -> List<Int> {
  claim every i, kind in kinds { result.has(i) == (kind is none) }

  List.filled_by(kinds.size, i => i).filter(i => kinds[i] is none)
}

pub fn has_front(kinds: [Kind?]) -> Bool { kinds.any(it => it == Kind.front) }
