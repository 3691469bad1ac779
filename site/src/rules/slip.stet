// The mistakes that someone makes in copying a call. Each is its own cure, since making it a second
// time gives the call back.
import ./call { Amount, Bearing, Call }

// `part` is which figure it is, such as the minutes, and `at` is the first of the two digits.
pub type Slip =
  | backward
  | first_letter
  | last_letter
  | angle_digits(part: Int, at: Int)
  | distance_digits(part: Int, at: Int)

pub fn Slip.title(self) -> Str {
  match self {
    :backward => "Direction reversed"
    :first_letter => "North and south mixed up"
    :last_letter => "East and west mixed up"
    :angle_digits(_, _) => "Digits swapped in the angle"
    :distance_digits(_, _) => "Digits swapped in the distance"
  }
}

// It's none if this slip can't be made in this call, or would give an impossible one.
pub fn Slip.applied_to(self, call: Call) -> Call? {
  var bearing = copy call.bearing, distance = copy call.distance
  match self {
    :backward => {
      bearing.from = bearing.from.opposite()
      bearing.toward = bearing.toward?.opposite()
    }
    :first_letter => bearing.from = bearing.from.opposite()
    :last_letter => bearing.toward = (try bearing.toward).opposite()
    :angle_digits(part, at) => bearing.angle = try with_swap(bearing.angle, part, at)
    :distance_digits(part, at) => distance = try with_swap(distance, part, at)
  }

  Call.of(bearing, distance)
}

// Each slip that could have been made in this call, with the call that it would have been. Two
// slips that lead to the same course, as they can in "N 0° E", are only listed once.
pub fn slips_in(call: Call) -> List<(Slip, Call)> {
  var slips: List<Slip> = [:backward, :first_letter, :last_letter]
  for part, amount in call.bearing.angle {
    for at in 0..amount.figure.size { slips.push(:angle_digits(part, at)) }
  }

  for part, amount in call.distance {
    for at in 0..amount.figure.size { slips.push(:distance_digits(part, at)) }
  }

  var found = List<(Slip, Call)>(), courses = Set.of([call.course])
  for slip in slips {
    meant = slip.applied_to(call) else continue
    if not courses.has(meant.course) { found.push((slip, meant)) }
    courses.add(meant.course)
  }

  found
}

// Swaps a digit with the next one, which may be on the other side of the decimal point.
fn with_swap(amounts: [Amount], part: Int, at: Int) -> List<Amount>? {
  var figure = (try amounts.get(part)).figure.char_list()
  if not (try figure.get(at)).is_digit() { return none }
  next = if figure.get(at + 1) == '.' { at + 2 } else { at + 1 }
  if not (try figure.get(next)).is_digit() { return none }

  figure.swap(at, next)
  var swapped: List<Amount> = amounts
  swapped[part].figure = figure.map(char => "{char}").join("")
  swapped
}
