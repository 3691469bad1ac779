// The proposed building on the plan, and the distances that decide its verdict.
import ../rules/lot { Source }
import ../rules/point { Point }
import ../rules/review { Review }
import ../rules/setback { Clearance }
import ../wording
import ./frame { Frame }
import ./marks { Pin, readable_slant }

// The dot marks the corner that the building is placed by.
pub view Footprint(frame: Frame, corners: [Point], review: Review?) {
  <g class="footprint is-{review?.verdict.name else "waiting"}">
    <polygon points={frame.points(corners)}/>
    <Pin frame={frame} at={corners[0]}><circle r="4.5"/></Pin>
  </g>
}

// The nearest line of each closed outline is measured to, and so is any other that's too close, or
// a gap that is.
pub view Dimensions(frame: Frame, review: Review) {
  for source in Source.all {
    if review.standing(source) == :not_closed { continue }
    siting = review.siting(source)
    nearest = siting.nearest_line()
    for i, clearance in siting.clearances key i {
      is_short = clearance.hundredths < review.required
      if clearance.hundredths > 0 and (is_short or i == nearest) {
        <Dimension frame={frame} source={source} clearance={clearance} is_short={is_short}/>
      }
    }
    if siting.is_gap_nearest() and 0 < siting.gap.hundredths < review.required {
      <Dimension frame={frame} source={source} clearance={siting.gap} is_short={true}/>
    }
  }
}

// The two descriptions' lines often overlap, so the deed's figure goes above and the survey's
// below.
view Dimension(frame: Frame, source: Source, clearance: Clearance, is_short: Bool) {
  reach = clearance.reach

  <g class="dimension {source.name}" class.short={is_short}>
    <polyline points={frame.points([reach.from, reach.to])}/>
    <Pin frame={frame} at={reach.to}><circle r="2.5"/></Pin>
    <Pin frame={frame} at={reach.middle()}>
      <text transform="rotate({readable_slant(reach)})" y={if source == :deed { -12 } else { 13 }}>
        {wording.hundredths(clearance.hundredths)}
      </text>
    </Pin>
  </g>
}
