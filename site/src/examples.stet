// Made-up lots that show what the page does.
import ./rules/building { Building }
import ./rules/description { Entry }
import ./rules/distances { Distances, all_round }
import ./rules/lot { Lot }

// The deed's north is 4°15' from the survey's, and its third distance should be 129.3.
pub const orchard_lane = Lot {
  name: "14 Orchard Lane",
  deed: Entry {
    standard: 1000,
    text: """
      Beginning at a stone by Orchard Lane;
      thence N 7°45' W 119.4 feet to a white oak;
      thence N 33°15' E 85.5 feet to a stake;
      thence S 84°15' E 192.3 feet to an iron pipe;
      thence S 23°15' E 100.7 feet to a fence post;
      thence S 19°30' W 93.3 feet to the lane;
      thence N 88°45' W 168.1 feet to the beginning.
      """,
  },
  survey: Entry {
    standard: 10_000,
    text: """
      S 80°00'00" E 129.30
      S 19°00'00" E 109.70
      S 23°42'24" W 84.66
      N 84°31'03" W 174.57
      N 1°00'14" W 117.50
      N 33°57'14" E 83.82
      """,
  },
  building: Building { width: 50.0, depth: 36.0, line: 2, along: 8.0, inward: 18.0 },
  required: all_round(15.00),
}.confirmed()

// The deed is in chains and runs the other way round. Its fourth call should be S 66°00' W, and
// the survey has a corner that it lacks.
const hartley_farm = Lot {
  name: "Hartley farm",
  deed: Entry {
    standard: 1000,
    text: """
      Beginning at a heap of stones;
      thence N 88°30' E 6.40 chains to a birch;
      thence N 13°30' E 4 chains 1 link;
      thence N 62°45' W 4.05 chains to the brook;
      thence N 66°00' E 4.40 chains to a ledge;
      thence S 4°00' E 4 chains 14 links.
      """,
  },
  survey: Entry {
    standard: 10_000,
    text: """
      N 6°27'46" W 273.33
      N 63°30'00" E 290.40
      S 65°15'00" E 267.30
      S 11°00'00" W 264.66
      S 89°48'03" W 210.69
      S 82°14'03" W 212.64
      """,
  },
  building: Building { width: 90.0, depth: 48.0, line: 4, along: 60.0, inward: 55.0 },
  required: all_round(30.00),
}.confirmed()

// The survey is four feet wider, and the figures can't tell on which side.
const mill_street = Lot {
  name: "7 Mill Street",
  deed: Entry {
    standard: 1000,
    text: """
      Beginning at a pin on Mill Street;
      thence N 18° E 132 feet;
      thence S 72° E 4 rods;
      thence S 18° W 132 feet;
      thence N 72° W 4 rods to the beginning.
      """,
  },
  survey: Entry {
    standard: 10_000,
    text: """
      N 15°20' E 132.00
      S 74°40' E 70.00
      S 15°20' W 132.00
      N 74°40' W 70.00
      """,
  },
  building: Building { width: 52.0, depth: 34.0, along: 30.0, inward: 12.0 },
  required: all_round(10.00),
}.confirmed()

// The deed's copyist skipped a call of about 40 feet, across the northeast corner.
const quarry_road = Lot {
  name: "Quarry Road, lot 3",
  deed: Entry {
    standard: 1000,
    text: """
      Beginning at a drill hole;
      thence N 12° W 160 feet;
      thence N 78° E 118 feet;
      thence S 12° E 136 feet;
      thence S 78° W 150 feet to the beginning.
      """,
  },
  survey: Entry {
    standard: 10_000,
    text: """
      N 10°30'00" W 160.00
      N 79°30'00" E 118.00
      S 63°37'48" E 40.00
      S 10°30'00" E 136.00
      S 79°30'00" W 150.00
      """,
  },
  building: Building { width: 44.0, depth: 60.0, along: 40.0, inward: 45.0 },
  required: all_round(20.00),
}.confirmed()

// It fronts on two streets. A neighbor has the northeast corner, and the survey puts the east line
// three feet farther out than the deed does.
const elm_and_vine = Lot {
  name: "Elm and Vine Streets",
  deed: Entry {
    standard: 1000,
    text: """
      Beginning at the corner of Elm and Vine;
      thence N 5° E 160 feet along Vine Street;
      thence S 85° E 80 feet;
      thence S 5° W 40 feet;
      thence S 85° E 50 feet;
      thence S 5° W 120 feet to Elm Street;
      thence N 85° W 130 feet to the beginning.
      """,
  },
  survey: Entry {
    standard: 10_000,
    text: """
      N 8°00' E 160.00
      S 82°00' E 80.00
      S 8°00' W 40.00
      S 82°00' E 53.00
      S 8°00' W 120.00
      N 82°00' W 133.00
      """,
  },
  building: Building { width: 50.0, depth: 36.0, line: 5, along: 24.0, inward: 34.0 },
  required: Distances { front: 25.00, side: 10.00, rear: 30.00 },
}.confirmed().marked([:front, :rear, :side, :rear, :side, :front])

pub data Example { lot: Lot, lesson: Text }

pub const all = [
  Example { lot: orchard_lane, lesson: "Swapped digits hide two strips" },
  Example { lot: hartley_farm, lesson: "A reversed call, in chains and links" },
  Example { lot: mill_street, lesson: "Four feet wider, but on which side?" },
  Example { lot: quarry_road, lesson: "A gap that no slip explains" },
  Example { lot: elm_and_vine, lesson: "A corner lot, with two fronts" },
]
