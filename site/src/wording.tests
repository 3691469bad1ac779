import ./rules/helpers { outline_of, rectangle }
import ./rules/reading { read_call }

expect feet(1320.456) == "1,320.46 ft"
expect angle(-15_300) == "4°15'" and angle(3607) == "1°00'07\""
expect [0, 25, 26, 52].map(index => corner(:deed, index)) == ["A", "Z", "AA", "BA"]
expect line(:survey, rectangle(1, 1), 3) == "4–1"
expect gap(outline_of([(0, 150), (90, 104), (180, 150), (270, 100)])) == "4.00 ft (1 in 126)"

test "a bearing reads back as the same direction" (azimuth: Azimuth) {
  expect read_call("{bearing(azimuth)} 10 ft")?.course.azimuth == azimuth
}
