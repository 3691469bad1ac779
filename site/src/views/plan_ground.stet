// The ground where a building can go. The plan is hatched, and then whatever a building
// has to keep off is painted over in the paper's color. So this has to be drawn before all else.
import ../rules/ground { Ground }
import ./frame { Frame }

// This is far enough out, in the plan's units, to cover all that a window of any shape shows.
const whole_sheet = "M-8000,-8000 8000,-8000 8000,8000 -8000,8000Z"

// These slant across the whole plan. A pattern would be blurred on paper, and when it's zoomed.
const hatching = List.filled_by(120, i => "M{13 * i} 0l-720 720").join("")

// A round pen that's twice as wide as a margin covers just that margin.
data Stroke { path: Text, width: F64 }

pub view GroundFill(frame: Frame, ground: Ground) {
  live strokes = strokes_for(frame, ground)

  // Most of the deed's positions are drawn in the very same place.
  live lands = Set.of(ground.enclosures().map(it => frame.points(it.land))).keys()

  <g class="ground" stroke-linecap="round" fill-rule="evenodd">
    <polygon points={@lands[0]}/>
    <path class="hatching" d={hatching}/>
    // What shows of a slightly wider pen is the ground's edge.
    for i, stroke in @strokes key i {
      <path class="edge" d={stroke.path} style.--width="{stroke.width}px"/>
    }
    <g class="margins">
      for i, stroke in @strokes key i { <path d={stroke.path} stroke-width={stroke.width}/> }
    </g>
    <g class="beyond">
      for land in @lands { <path d="{whole_sheet}M{land}Z"/> }
    </g>
  </g>
}

fn strokes_for(frame: Frame, ground: Ground) -> List<Stroke> {
  var lines = Map<Int, Set<Text>>()
  for margin in ground.enclosures().flat_map(it => it.margins) {
    line = frame.points([margin.line.from, margin.line.to])
    lines.get_or_insert(margin.hundredths, Set()).add("M{line}")
  }

  lines.map((hundredths, paths) => {
    width = 2.0 * F64(hundredths) / 100.0 * frame.scale
    Stroke { path: paths.keys().join(""), width: width.round_to(3) }
  })
}
