// The proposed building on the plan, and the distances that decide its verdict.
import ../rules/point { Point }
import ../rules/review { Review }
import ../rules/setback { Clearance }
import ../rules/source { Source }
import ../wording
import ./frame { Frame }
import ./plan_parts { Anchor, readable_slant }

// The dot is on the corner that the building is placed by.
pub view Footprint(frame: Frame, corners: [Point], review: Review?) {
  <g class="footprint is-{review?.verdict.name else "waiting"}">
    <polygon points={frame.points(corners)}/>
    <Anchor frame={frame} at={corners[0]}><circle r="4.5"/></Anchor>
  </g>
}

// The nearest line of each closed outline is measured to, and the one with the least to spare. So
// is any other that's too close, or a gap that is.
pub view Dimensions(frame: Frame, review: Review) {
  for source in Source.all {
    if review.standing(source) == :not_closed { continue }
    siting = review.siting(source)
    (nearest, tightest) = (siting.nearest_line(), siting.tightest_line())
    for i, clearance in siting.clearances key i {
      if clearance.hundredths > 0 and (clearance.is_short() or i == nearest or i == tightest) {
        <Dimension frame={frame} source={source} clearance={clearance}/>
      }
    }
    if siting.is_gap_tightest() and siting.gap.hundredths > 0 and siting.gap.is_short() {
      <Dimension frame={frame} source={source} clearance={siting.gap}/>
    }
  }
}

// The two descriptions' lines often overlap, so the deed's figure goes above and the survey's
// below.
view Dimension(frame: Frame, source: Source, clearance: Clearance) {
  reach = clearance.reach

  <g class="dimension {source.name}" class.short={clearance.is_short()}>
    <polyline points={frame.points([reach.from, reach.to])}/>
    <Anchor frame={frame} at={reach.to}><circle r="2.5"/></Anchor>
    <Anchor frame={frame} at={reach.middle()}>
      <text transform="rotate({readable_slant(reach)})" y={if source == :deed { -12 } else { 13 }}>
        {wording.hundredths(clearance.hundredths)}
      </text>
    </Anchor>
  </g>
}
