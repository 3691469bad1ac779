// The strips on the plan, each in the color of the description that takes it in.
import ../rules/point { Point }
import ../rules/strips { Strip }
import ../wording
import ./frame { Frame }
import ./plan_parts { Anchor }

pub view StripFills(frame: Frame, strips: [Strip]) {
  for i, strip in strips key i {
    // One path for all of a strip's pieces leaves no seams between them.
    path = strip.pieces.map(piece => "M{frame.points(piece.corners())}Z").join("")
    <path class="strip {strip.owner.name}" d={path}/>
  }
}

// A strip may be too thin to write on, so its name is at the end of a leader that points inward.
pub view StripTags(frame: Frame, strips: [Strip]) {
  for i, strip in strips key i {
    inward = frame.center - strip.heart
    tip = if inward.length() > 0.0 { inward * (44.0 / inward.length()) } else { Point {} }
    <Anchor frame={frame} at={strip.heart}>
      <g class="tag {strip.owner.name}">
        <line x2={tip.x} y2={-tip.y}/>
        <circle cx={tip.x} cy={-tip.y} r="13"/>
        <text x={tip.x} y={-tip.y}>{wording.strip(i)}</text>
      </g>
    </Anchor>
  }
}
