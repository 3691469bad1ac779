// Whether the building keeps the required distance from the boundary, under each description.
import ./closure { land_of }
import ./outline { Outline }
import ./point { Point, Segment, shortest }
import ./ring { Ring }

// Distances are judged in hundredths of a foot, which is how they're shown. So the figure that the
// clerk reads is the very one that passed or failed.
pub type Required = Int where 1 <= it <= 100_000

// `reach` runs from the building to the nearest point of one line.
pub data Clearance { reach: Segment, hundredths: Int }

// Where the building stands within one outline. There's a clearance for each of its lines.
pub data Siting { is_inside: Bool, clearances: List<Clearance> }

pub fn Siting.new(footprint: [Point], outline: Outline) -> Siting {
  claim result.clearances.size == outline.courses.size

  (building, land) = (Ring(footprint), land_of(outline))
  Siting {
    is_inside: footprint.all(corner => land.contains(corner)),
    clearances: outline.lines().map(line => clearance_from(building, line)),
  }
}

// It's rounded down, so that 9.996 feet doesn't pass for 10. The small amount that's added first
// keeps arithmetic from making an exact 10 into 9.99.
fn clearance_from(building: Ring, line: Segment) -> Clearance {
  reach = if building.contains(line.from) {
    Segment { from: line.from, to: line.from }
  } else {
    shortest(building.edges.map(wall => wall.bridge_to(line)))
  }

  Clearance { reach, hundredths: (reach.length() * 100.0 + 1e-4).floor().to_int_clamped() }
}

pub fn Siting.meets(self, required: Required) -> Bool {
  claim result == (@is_inside and every it in @clearances { it.hundredths >= required })

  @is_inside and not @clearances.any(it => it.hundredths < required)
}

pub fn Siting.nearest_line(self) -> Int {
  lines = List.filled_by(@clearances.size, i => i)
  lines.min_by(i => @clearances[i].hundredths) else panic("the outline has no lines")
}

// It's `in_doubt` if the answer would change with another alignment that fits as well.
pub type Standing = meets | falls_short | not_closed | in_doubt

pub type Verdict = clear | too_close | needs_surveyor

pub table verdict_for(deed: Standing, survey: Standing) -> Verdict {
  :meets       | :meets       => :clear
  :falls_short | :falls_short => :too_close
  _            | _            => :needs_surveyor
}
