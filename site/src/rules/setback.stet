// Whether the building keeps each line's own distance, under each description.
import ./boundary { Boundary, Need }
import ./closure { land_of }
import ./nearness { are_apart, bridge_is_shortest, ends_in_range, is_shortest, joins }
import ./point { Point, Segment, shortest }
import ./ring { Ring }

// `reach` runs from the building to the nearest point of one line.
pub data Clearance { reach: Segment, hundredths: Int, need: Need }

pub fn Clearance.spare(self) -> Int { @hundredths - @need.hundredths }
pub fn Clearance.is_short(self) -> Bool { @hundredths < @need.hundredths }

// Where the building stands within one outline. There's a clearance for each of its lines, and one
// for its gap, which on a large lot can close to the standard and still be wide enough to stand in.
pub data Siting { is_inside: Bool, clearances: List<Clearance>, gap: Clearance }

pub fn Siting.new(footprint: [Point], boundary: Boundary) -> Siting {
  require footprint.size > 0

  spec outline = boundary.outline
  claim never panics
  claim terminates
  claim result.is_inside == every corner in footprint { Ring(outline.points).contains(corner) }
  claim result.clearances.size == outline.courses.size
  claim every i, clearance in result.clearances {
    is_true(clearance, Ring(footprint), Segment {
      from: outline.points[i],
      to: outline.points[i + 1],
    })
  }

  claim is_true(result.gap, Ring(footprint), outline.gap())
  claim every i, clearance in result.clearances { clearance.need == boundary.needs[i] }
  claim result.gap.need == boundary.gap
  claim every i, clearance in result.clearances {
    clearance.hundredths == hundredths_between(Ring(footprint), outline.line(i))
  }

  claim result.gap.hundredths == hundredths_between(Ring(footprint), outline.gap())

  (building, land) = (Ring(footprint), land_of(boundary.outline))
  Siting {
    is_inside: footprint.all(corner => land.contains(corner)),
    clearances: List.filled_by(
      boundary.needs.size,
      i => clearance_from(building, boundary.outline.line(i), boundary.needs[i]),
    ),
    gap: clearance_from(building, boundary.outline.gap(), boundary.gap),
  }
}

// No corner of the building is nearer to the line than the distance given, and neither end of the
// line is nearer to a wall. Nor is it understated, since `reach` joins them and is that long.
spec fn is_true(clearance: Clearance, building: Ring, line: Segment) -> Bool {
  opaque
  if not ends_in_range(line) or not building.edges.all(wall => ends_in_range(wall)) { return true }
  if building.contains(line.from) { return clearance.hundredths == 0 }

  feet = F64(clearance.hundredths) / 100.0
  (every wall in building.edges { are_apart(feet, wall, line) })
    and (every wall in building.edges { wall.crossing(line) is none or clearance.hundredths == 0 })
    and (any wall in building.edges { joins(clearance.reach, wall, line) })
    and feet - 1e-4 <= clearance.reach.length() < feet + 0.01
}

// The distance that's judged, which doesn't depend on what the line needs.
pub spec fn hundredths_between(building: Ring, line: Segment) -> Int {
  opaque
  if building.edges.is_empty() { return 0 }
  clearance_from(building, line, Need { hundredths: 1 }).hundredths
}

fn clearance_from(building: Ring, line: Segment, need: Need) -> Clearance {
  require building.edges.size > 0

  claim is_true(result, building, line) and result.need == need

  reach = if building.contains(line.from) {
    Segment { from: line.from, to: line.from }
  } else {
    shortest(building.edges.map(wall => wall.bridge_to(line)))
  }

  hundredths = hundredths_in(reach.length())
  spec feet = F64(hundredths) / 100.0
  prove every wall in building.edges {
    if ends_in_range(wall) and ends_in_range(line) { is_shortest(feet, wall, line) }
  } by {
    bridge_is_shortest(feet, wall, line)
  }

  Clearance { reach, hundredths, need }
}

// It's rounded down, so that 9.996 feet doesn't pass for 10. The small amount that's added first
// keeps arithmetic from making an exact 10 into 9.99.
fn hundredths_in(feet: F64) -> Int {
  claim if 0.0 <= feet <= 1e5 {
    F64(result) / 100.0 - 1e-4 <= feet < F64(result) / 100.0 + 0.01
  }

  claim if feet == 0.0 { result == 0 }

  (feet * 100.0 + 1e-4).floor().to_int_clamped()
}

pub fn Siting.meets(self) -> Bool {
  claim result
    == (@is_inside and every it in @clearances + [@gap] { it.hundredths >= it.need.hundredths })

  @is_inside and not @clearances.any(it => it.is_short()) and not @gap.is_short()
}

// Whether it has this many hundredths to spare at every line, and at the gap.
pub fn Siting.has_room_for(self, extra: Int) -> Bool {
  @clearances.all(it => it.spare() >= extra) and @gap.spare() >= extra
}

// The line that has the least to spare. A tie goes to the earlier one.
pub fn Siting.tightest_line(self) -> Int {
  claim 0 <= result < @clearances.size
  spec least = @clearances[result].hundredths - @clearances[result].need.hundredths
  claim every it in @clearances { least <= it.hundredths - it.need.hundredths }
  claim every it in @clearances[..result] { least < it.hundredths - it.need.hundredths }

  lines = List.filled_by(@clearances.size, i => i)
  lines.min_by(i => @clearances[i].spare()) else panic("the outline has no lines")
}

pub fn Siting.is_gap_tightest(self) -> Bool { @clearances.all(it => @gap.spare() < it.spare()) }

pub fn Siting.least_spare(self) -> Int { min(@clearances[@tightest_line()].spare(), @gap.spare()) }

pub fn Siting.nearest_line(self) -> Int {
  claim 0 <= result < @clearances.size
  claim every it in @clearances { @clearances[result].hundredths <= it.hundredths }

  lines = List.filled_by(@clearances.size, i => i)
  lines.min_by(i => @clearances[i].hundredths) else panic("the outline has no lines")
}

// It's `in_doubt` if the answer would change in another of the deed's positions. It's
// `within_gap` if it meets the distances, but by less than the allowance for wide gaps.
pub type Standing = meets | within_gap | falls_short | not_closed | in_doubt

pub type Verdict = clear | too_close | needs_surveyor

pub table verdict_for(deed: Standing, survey: Standing) -> Verdict {
  :meets       | :meets       => :clear
  :falls_short | :falls_short => :too_close
  _            | _            => :needs_surveyor
}
