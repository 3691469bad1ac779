// Made-up lots that show what the page does.
import ./rules/building { Building }
import ./rules/description { Entry }
import ./rules/lot { Lot }

// The deed's north is 4°15' from the survey's, and its third distance should be 129.3.
pub const orchard_lane = Lot {
  name: "14 Orchard Lane",
  deed: Entry {
    standard: 1000,
    text: """
      Beginning at a stone by Orchard Lane;
      thence N 7°45' W 119.4 feet to a white oak;
      thence N 33°15' E 85.5 feet to a stake;
      thence S 84°15' E 192.3 feet to an iron pipe;
      thence S 23°15' E 100.7 feet to a fence post;
      thence S 19°30' W 93.3 feet to the lane;
      thence N 88°45' W 168.1 feet to the beginning.
      """,
  },
  survey: Entry {
    standard: 10_000,
    text: """
      S 80°00'00" E 129.30
      S 19°00'00" E 109.70
      S 23°42'24" W 84.66
      N 84°31'03" W 174.57
      N 1°00'14" W 117.50
      N 33°57'14" E 83.82
      """,
  },
  building: Building { width: 50.0, depth: 36.0, line: 2, along: 8.0, inward: 18.0 },
  required: 15.00,
}
