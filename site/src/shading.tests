// The plan shades the ground on which a building would be cleared.
import test_tabs { BrowserTab, css, wait }
import ./page_helpers {
  banner, flagged, mark_lines, open_with_house, open_with_three_distances, points_in, points_of,
  set, set_all_round, set_required,
}
import ./rules/point { Point, Segment }
import ./rules/ring { Ring }
import ./rules/sample_lots {
  gapped_square, large_square, leaning_square, plain_lot, shallow_lot, unclosed_lot, upright_square,
}

with test_tabs

const key = "Where a building can go"

// What the plan has drawn, in its own units. `foot` is how long a foot is there.
data Drawing { origin: Point, foot: F64, lands: List<Ring>, strokes: List<(Segment, F64)> }

fn attributes(tab: BrowserTab, group: Str, name: Str) -> List<Text> {
  List.filled_by(tab.count(css("{group} > path")), i => {
    tab.attribute(css("{group} > :nth-child({i + 1})"), name) else panic("it has no {name}")
  })
}

// The survey's first line has to be `first_line` feet long.
fn drawing_in(tab: BrowserTab, first_line: F64) -> Drawing {
  expect tab.attribute(css(".ground"), "stroke-linecap") == "round"
  expect tab.attribute(css(".ground"), "fill-rule") == "evenodd"

  var strokes = List<(Segment, F64)>()
  widths = attributes(tab, ".margins", "stroke-width").filter_map(it => it.to_float())
  for i, path in attributes(tab, ".margins", "d") {
    for ends in path[1..].split_text("M").map(it => points_in(it)) {
      strokes.push((Segment { from: ends[0], to: ends[1] }, widths[i]))
    }
  }

  holes =
    attributes(tab, ".beyond", "d").map(it => points_in(it.split_text("M")[2].replace("Z", "")))
  lands = (holes + [points_of(tab, ".ground polygon")]).map(points => Ring(points))
  survey = points_of(tab, ".outline.survey polyline")
  Drawing { origin: survey[0], foot: survey[0].distance_to(survey[1]) / first_line, lands, strokes }
}

fn Drawing.is_shaded(self, east: F64, north: F64) -> Bool {
  point = @origin + Point { x: east, y: -north } * @foot
  @lands.all(land => land.contains(point))
    and @strokes.all(((line, width)) => line.distance_to(point) >= width / 2.0)
}

// Whether the shading's four edges are this far east and north of the survey's first corner, to
// within 0.05 feet.
fn runs(tab: BrowserTab, east: [F64; 2], north: [F64; 2], first_line: F64 = 150.0) -> Bool {
  drawing = drawing_in(tab, first_line)
  (x, y) = ((east[0] + east[1]) / 2.0, (north[0] + north[1]) / 2.0)
  [-0.05, 0.05].all(step => {
    [(east[0] + step, y), (east[1] - step, y), (x, north[0] + step), (x, north[1] - step)].all(
      it => drawing.is_shaded(it.0, it.1) == (step > 0.0)
    )
  })
}

test "the shading keeps each line's own distance, however the deed is written" {
  tab = open_with_three_distances(
    deed: each(plain_lot, "S 88° E 100\nN 2° E 150\nN 88° W 100\nS 2° W 150")
  )
  mark_lines(tab)
  expect runs(tab, [10.0, 90.0], [25.0, 120.0])
  set_all_round(tab, "12")
  expect runs(tab, [12.0, 88.0], [12.0, 138.0])
}

test "the shading allows for each of the deed's positions, until a corner is held" {
  tab = open_with_three_distances(deed: shallow_lot)
  mark_lines(tab)
  expect runs(tab, [10.0, 90.0], [29.0, 116.0])
  tab.click("Hold corner A on 1")
  expect runs(tab, [10.0, 90.0], [25.0, 116.0])
  tab.click("Hold corner A on 1")
  tab.click("Hold corner B on 2")
  expect runs(tab, [10.0, 90.0], [29.0, 120.0])
}

test "with two corners held, the shading allows for either one's having moved" {
  tab = open_with_three_distances(deed: shallow_lot)
  mark_lines(tab)
  tab.click("Hold corner A on 1")
  tab.click("Hold corner B on 2")
  expect runs(tab, [10.0, 90.0], [29.0, 116.0])
}

test "with both pins at the street held, the shading stops 25 feet in all along the front" {
  tab = open_with_three_distances(deed: upright_square, survey: leaning_square)
  mark_lines(tab)
  tab.click("Hold corner A on 1")
  tab.click("Hold corner D on 4")
  drawing = drawing_in(tab, 120.0)
  for east in [11.0, 40.0, 80.0, 109.9] {
    expect drawing.is_shaded(east, 25.05) and not drawing.is_shaded(east, 24.95)
  }
}

test "a house that a second corner clears then stands wholly on the shaded ground" {
  tab = open_with_house(upright_square, leaning_square, from: "4–1", along: "9", inward: "70")
  house = [(111.0, 70.0), (71.0, 70.0), (71.0, 100.0), (111.0, 100.0)]
  tab.click("Hold corner A on 1")
  expect not house.all(it => drawing_in(tab, 120.0).is_shaded(it.0, it.1))
  tab.click("Hold corner B on 2")
  expect house.all(it => drawing_in(tab, 120.0).is_shaded(it.0, it.1))
}

test "the shading allows for a wide gap, in either description" {
  (deed, survey) = each((gapped_square, large_square), (large_square, gapped_square))
  tab = open_with_three_distances(deed: deed, survey: survey)
  tab.type("Survey must close to", "1 in 1,000")
  mark_lines(tab, fronts: ["3–4"], rear: "1–2")
  expect runs(tab, [35.0, 1290.0], [15.0, 1305.0], first_line: 1320.0)
}

test "the shading keeps both gaps from the deed's lines, and just the survey's from its own" {
  tab = open_with_house("N 1320\nE 1330\nS 1320\nW 1327", "N 1320\nE 1320\nS 1320\nW 1318")
  tab.type("Survey must close to", "1 in 1,000")
  tab.click("Hold corner A on 1")
  expect runs(tab, [15.0, 1308.0], [15.0, 1305.0], first_line: 1320.0)
}

// The survey's west line is 18.06 feet east at the house's front, and 18.87 at its back.
test "the shading allows for the turn that a wide gap between the held corners would give" {
  survey = "N 1°09' E 1000\nE 100\nS 1°09' W 1000\nW 100"
  tab = open_with_house("N 1000\nE 100\nS 998\nW 100", survey)
  tab.click("Hold corner A on 1")
  tab.click("Hold corner D on 4")
  drawing = drawing_in(tab, 1000.0)
  house_at_35 = [(53.06, 899.12), (83.05, 898.51), (83.85, 938.51), (53.86, 939.11)]
  expect house_at_35.all(it => drawing.is_shaded(it.0, it.1))
  expect drawing.is_shaded(87.9, 900.0) and not drawing.is_shaded(88.1, 900.0)
}

test "there's shading just while there's a decision, both outlines close and the deed is aligned" {
  tab = open_with_three_distances(deed: "S 88° E 100\nN 2° E 150\nN 88° W 100\nS 2° W 150")
  expect tab.count(css(".ground")) == 0 and not tab.has_text(css(".legend"), key)
  mark_lines(tab)
  set(tab, "In from it, ft", "5")
  expect tab.count(css(".ground")) == 1 and tab.has_text(css(".legend"), key)

  match each("open", "unconfirmed", "removed", "turned") {
    "open" => {
      tab.type("Deed calls", unclosed_lot)
      expect banner(tab)[0] == flagged
    }
    "unconfirmed" => {
      set_all_round(tab, "10")
      tab.type("Survey calls", "E 100\nS 150\nW 100\nN 150")
    }
    "removed" => tab.click("Remove building")
    else => {
      tab.click("Before turning")
      wait(1s)
    }
  }

  expect tab.count(css(".ground")) == 0
}

// Only the survey has the northeast corner, and the deed's corner D juts in at (60, 110). Its lines
// there have no partners, so they need the greatest distance.
test "the shading is rounded about a corner that juts in, and stops at the deed's lines" {
  tab = open_with_three_distances(deed: "N 150\nE 60\nS 40\nE 40\nS 110\nW 100")
  mark_lines(tab)
  set_required(tab, ["12", "10", "15"])
  drawing = drawing_in(tab, 150.0)
  for (east, north) in [(49.3, 99.3), (44.9, 130.0), (80.0, 94.9)] {
    expect drawing.is_shaded(east, north)
  }

  for (east, north) in [(49.5, 99.5), (45.1, 130.0), (80.0, 95.1), (82.0, 130.0)] {
    expect not drawing.is_shaded(east, north)
  }
}

test "the shading is printed, with its key, though the deed had been turned back" {
  tab = open_with_three_distances(deed: "S 88° E 100\nN 2° E 150\nN 88° W 100\nS 2° W 150")
  mark_lines(tab)
  tab.click("Before turning")
  wait(1s)
  tab.set_printing(true)
  expect runs(tab, [10.0, 90.0], [25.0, 120.0])
  for part in [".ground polygon", ".hatching", ".margins", ".beyond", ".legend .hatched", ".need"] {
    expect tab.is_visible(css(part))
  }
}
