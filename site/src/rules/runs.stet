// An outline's straight runs, each of which may have stakes along it.
import ./course { degree }
import ./outline { Outline }
import ./point { Point }

// It goes from corner `start` to corner `end`. Its length is in thousandths of a foot.
pub data Run { start: Int, end: Int, step: Point, length: Int }

// A pin is seldom exactly in line, so a corner that bends no more than this is only a stake.
const widest_stake_bend = 2 * degree

pub fn each_line(outline: Outline) -> List<Run> {
  runs_between(List.filled_by(outline.courses.size, i => i), outline)
}

pub fn without_stakes(outline: Outline) -> List<Run> {
  courses = outline.courses
  bends = List.filled_by(courses.size, i => i).filter(i => {
    courses[(i - 1).floor_mod(courses.size)].turn_to(courses[i]).abs() > widest_stake_bend
  })

  // What has been typed so far may all be in one straight line.
  if bends.size < 3 { each_line(outline) } else { runs_between(bends, outline) }
}

fn runs_between(corners: [Int], outline: Outline) -> List<Run> {
  twice_round = outline.courses + outline.courses
  List.filled_by(corners.size, i => {
    (start, end) = (corners[i], corners[(i + 1) % corners.size])
    courses = twice_round[start..if start < end { end } else { end + outline.courses.size }]
    var step = Point {}
    for course in courses { step += course.step() }
    Run { start, end, step, length: courses.sum(course => course.length) }
  })
}
