// The pieces that the plan is drawn from.
import ../rules/closure { land_of }
import ../rules/distances { Kind }
import ../rules/holds { Holds }
import ../rules/outline { Outline }
import ../rules/point { Point, Segment }
import ../rules/source { Source }
import ../wording
import ./frame { Frame }

// A line has to be this long on the plan for its call, or its kind, to be written along it.
const room_for_call = 190.0
const room_for_kind = 80.0

// Draws its children round a place on the ground, at a size that zooming doesn't change.
pub view Anchor(frame: Frame, at: Point, children: view(), ...g) {
  <g transform="translate({frame.points([at])})" ...><g class="anchored">children()</g></g>
}

// The lines are a polyline and not a polygon, which would join the two ends by itself.
pub view OutlineAndCorners(frame: Frame, source: Source, outline: Outline, other: Outline) {
  <g class="outline {source.name}">
    <polyline points={frame.points(outline.points)}/>
    for i, corner in outline.corners() key i {
      // The deed's letters go inside and the survey's numbers outside, unless that would put one
      // across the other outline.
      is_outside =
        depth_in(other, corner) * frame.scale < (if source == :deed { -3.0 } else { 3.0 })
      offset = outward_at(outline, i) * (if is_outside { 20.0 } else { -20.0 })
      <Anchor frame={frame} at={corner}>
        <circle class="corner" r="3.5"/>
        <text class="corner-name" x={offset.x} y={-offset.y}>{wording.corner(source, i)}</text>
      </Anchor>
    }
  </g>
}

// A held corner is a spot on the ground, so it's drawn where the survey has it. A gap's ring fits
// inside its diamond.
pub view HeldCorners(frame: Frame, survey: Outline, held: Holds) {
  for pair in held.pairs key pair.deed {
    <Anchor frame={frame} at={survey.points[pair.survey]} class="held-corner">
      <path d="M0 -13L13 0L0 13L-13 0Z"/>
    </Anchor>
  }
}

// A gap of a few inches is shorter than a pen's width, so the loose end gets a ring and a figure.
pub view GapLine(
  frame: Frame,
  source: Source,
  outline: Outline,
  hundredths: Int,
  is_failing: Bool,
) {
  gap = outline.gap()

  <g class="gap {source.name}" class.failing={is_failing}>
    <polyline points={frame.points([gap.from, gap.to])}/>
    if hundredths > 0 {
      <Anchor frame={frame} at={gap.from}><circle r="8"/></Anchor>
      <Anchor frame={frame} at={gap.middle()}>
        inward = frame.center - gap.middle()
        <text
          x={inward.x.sign() * 70.0}
          y={-inward.y.sign() * (if source == :deed { 40.0 } else { 62.0 })}
        >
          "{source.title} gap {wording.hundredths(hundredths)}"
        </text>
      </Anchor>
    }
  </g>
}

// Writes each line's bearing and length along its outside, as on a plat, where there's room.
pub view LineLabels(frame: Frame, source: Source, outline: Outline, other: Outline) {
  for i, course in outline.courses key i {
    if course.feet() * frame.scale < room_for_call { continue }
    (place, offset) = (label_place(frame, outline, i, other), outline.outward_of(i) * 20.0)
    slant = readable_slant(outline.line(i))
    <Anchor frame={frame} at={place} class="line-label {source.name}">
      <text transform="translate({offset.x} {-offset.y}) rotate({slant})">
        "{wording.bearing(course.azimuth)} · {wording.feet(course.feet())}"
      </text>
    </Anchor>
  }
}

// Every marked line has its kind beside it, beyond its call. A short line's points away from it, so
// that it's clear of its neighbors'.
pub view KindLabels(frame: Frame, survey: Outline, kinds: [Kind?], deed: Outline) {
  for i, marked in kinds key i {
    kind = marked else continue
    (line, outward) = (survey.line(i), survey.outward_of(i))
    length = line.length() * frame.scale
    (beyond, slope) = if length < room_for_kind {
      (30.0, Segment { from: Point {}, to: outward })
    } else {
      (if length < room_for_call { 16.0 } else { 37.0 }, line)
    }

    (offset, slant) = (outward * beyond, readable_slant(slope))
    <Anchor frame={frame} at={label_place(frame, survey, i, deed)} class="kind-label survey">
      <text transform="translate({offset.x} {-offset.y}) rotate({slant})">{kind.title}</text>
    </Anchor>
  }
}

// If the other outline runs just outside this line, its labels go beyond both.
fn label_place(frame: Frame, outline: Outline, line: Int, other: Outline) -> Point {
  middle = outline.line(line).middle()
  depth = max(depth_in(other, middle), 0.0)
  if depth * frame.scale < 40.0 { middle + outline.outward_of(line) * depth } else { middle }
}

// The degrees to turn text by, so that it lies along a segment and isn't upside down.
pub fn readable_slant(segment: Segment) -> F64 {
  along = segment.to - segment.from
  ((-along.y).atan2(along.x).to_degrees() + 90.0).floor_mod(180.0) - 90.0
}

// How many feet inside an outline a point is. It's negative if the point is outside.
fn depth_in(outline: Outline, point: Point) -> F64 {
  land = land_of(outline)
  if land.contains(point) { land.distance_to(point) } else { -land.distance_to(point) }
}

fn outward_at(outline: Outline, corner: Int) -> Point {
  leaving = outline.outward_of(corner)
  sum = outline.outward_of((corner - 1).floor_mod(outline.courses.size)) + leaving
  if sum.length() < 0.01 { leaving } else { sum / sum.length() }
}

pub view ScaleBar(frame: Frame) {
  length = F64(frame.bar_feet()) * frame.scale

  <g class="scale-bar" transform="translate(24 698)">
    <path d="M0 -6V0H{length}V-6M{length / 2.0} 0V-4"/>
    <text x={length + 8.0} y="-3">"{frame.bar_feet().with_commas()} ft"</text>
  </g>
}

pub view NorthArrow(source: Source, degrees: F64) {
  <g class="north {source.name}" transform="translate(748 92) rotate({degrees})">
    <path d="M0 0V-62M-4 -48L0 -62L4 -48"/>
    if source == :survey { <text y="-74">"N"</text> }
  </g>
}
