// Whether an outline comes near enough to its beginning to enclose a piece of land.
import ./outline { Outline }
import ./ring { Ring }

// A standard of 1,000 allows one foot of gap for each 1,000 feet of boundary.
pub type Standard = Int where it >= 1

pub type Closure = closed | open | tangled

// Lines that come this close, in feet, are touching.
const touching = 0.001

pub fn allowed_gap(outline: Outline, standard: Standard) -> F64 {
  outline.perimeter() / F64(standard)
}

pub fn closure_of(outline: Outline, standard: Standard) -> Closure {
  claim (result != :open)
    == (outline.courses.size >= 3 and outline.gap().length() <= outline.perimeter() / F64(standard))

  is_within = outline.gap().length() <= allowed_gap(outline, standard)
  if outline.courses.size < 3 or not is_within { return :open }
  if is_tangled(outline) { :tangled } else { :closed }
}

// The land that a closed outline encloses. What's left of its gap is one more edge, so that no
// corner has to move.
pub fn land_of(outline: Outline) -> Ring { Ring(outline.points) }

// An outline is tangled if it doubles back on itself, or touches a line that isn't its neighbor.
// The last line is a neighbor of the first, and may cross it by overshooting a little.
fn is_tangled(outline: Outline) -> Bool {
  (lines, courses) = (outline.lines(), outline.courses)
  for i, line in lines {
    if courses[i].reversed().azimuth == courses[(i + 1) % lines.size].azimuth { return true }
    end = if i == 0 { lines.size - 1 } else { lines.size }
    for j in i + 2..end {
      if line.bridge_to(lines[j]).length() < touching { return true }
    }
  }

  false
}
