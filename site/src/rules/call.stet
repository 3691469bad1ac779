// A call is one direction and distance, kept in the figures and units that it was written in,
// since those are what a copyist could have got wrong.
import ./course { Azimuth, Course, Length, degree, foot, full_turn, quarter_turn }

pub table Heading | letter: Str | word: Str {
  north           | "N"         | "north"
  east            | "E"         | "east"
  south           | "S"         | "south"
  west            | "W"         | "west"
}

pub fn Heading.opposite(self) -> Heading { Heading.all[(Int(self) + 2) % 4] }
fn Heading.azimuth(self) -> Int { Int(self) * quarter_turn }

// An angle's size is in seconds of arc, and a length's is in feet.
pub table Unit | size: F64    | mark: Str | spellings: Str {
  degrees      | 3600.0       | "°"       | "° d deg degs degree degrees"
  minutes      | 60.0         | "'"       | "' min mins minute minutes"
  seconds      | 1.0          | "\""      | "\" sec secs second seconds"
  chains       | 66.0         | " chains" | "ch chs chain chains"
  rods         | 16.5         | " rods"   | "rd rds rod rods pole poles perch perches"
  meters       | 1.0 / 0.3048 | " m"      | "m meter meters metre metres"
  yards        | 3.0          | " yd"     | "yd yds yard yards"
  feet         | 1.0          | " ft"     | "' ft foot feet"
  links        | 0.66         | " links"  | "lk lks li link links"
  inches       | 1.0 / 12.0   | " in"     | "\" in inch inches"
}

pub const angle_units: List<Unit> = [:degrees, :minutes, :seconds]
pub const length_units: List<Unit> = [:chains, :rods, :meters, :yards, :feet, :links, :inches]

// The figure is as it was written, such as "132.50" or "12½".
pub data Amount { figure: Text, unit: Unit }

fn Amount.number(self) -> F64? {
  for (glyph, share) in [("¼", 0.25), ("½", 0.5), ("¾", 0.75)] {
    if @figure.strip_suffix(glyph) is some(whole) { return F64(try "0{whole}".to_int()) + share }
  }

  @figure.to_float()
}

fn total_of(amounts: [Amount]) -> F64? {
  var total = 0.0
  for amount in amounts { total += (try amount.number()) * amount.unit.size }
  total
}

fn text_of(amounts: [Amount]) -> Text {
  amounts.map(amount => "{amount.figure}{amount.unit.mark}").join(" ")
}

// "N 12° E" faces north and then swings 12° toward the east. "Due north" has nothing to swing to.
pub data Bearing { from: Heading, angle: List<Amount> = [], toward: Heading? = none }

pub fn Bearing.text(self) -> Text {
  toward = @toward else return "due {@from.word}"
  "{@from.letter} {text_of(@angle).replace(" ", "")} {toward.letter}"
}

// It's none if the angle is over 90°, or has 60 or more minutes or seconds.
pub fn Bearing.azimuth(self) -> Azimuth? {
  toward = @toward else return @from.azimuth()
  for amount in @angle {
    if amount.unit != :degrees and (try amount.number()) >= 60.0 { return none }
  }

  swing = try (try total_of(@angle)).round().to_int(0, 90 * degree)
  is_clockwise = toward.azimuth() == (@from.azimuth() + quarter_turn) % full_turn
  (@from.azimuth() + (if is_clockwise { swing } else { -swing })).floor_mod(full_turn)
}

pub type Call {
  pub readonly bearing: Bearing,
  pub readonly distance: List<Amount>,
  pub readonly course: Course,
}

// It's none if the angle is impossible, or the distance is zero or out of range.
pub fn Call.of(bearing: Bearing, distance: [Amount]) -> Call? {
  thousandths = try ((try total_of(distance)) * F64(foot)).round().to_int()
  course = Course { azimuth: try bearing.azimuth(), length: try Length.of(thousandths) }
  Call { bearing, distance, course }
}

pub fn Call.distance_text(self) -> Text { text_of(@distance) }
pub fn Call.text(self) -> Text { "{@bearing.text()} {@distance_text()}" }
