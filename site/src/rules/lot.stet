// Everything that the clerk has entered about one lot.
import json { Json }
import ./building { Building }
import ./description { Description, Entry }
import ./distances { Distances, Kind, RequiredFeet, all_round }
import ./holds { Holds, nothing_held }
import ./marks { Marks, unmarked }
import ./pairing { CornerPair }
import ./source { Source }

// An old deed was run with a compass and a chain, so less is asked of it than of a survey.
const blank_deed = Entry { standard: 1000 }
const blank_survey = Entry { standard: 10_000 }

pub data Lot {
  name: Text = "",
  deed: Entry = blank_deed,
  survey: Entry = blank_survey,
  held: Holds = nothing_held,
  building: Building? = none,
  required: Distances = all_round(10.00),
  marks: Marks = unmarked,
}

pub Lot is Json {
  is_saved = true
  version = 3
  fn upgrade(take old: LotV2) -> Lot {
    Lot {
      name: old.name,
      deed: old.deed,
      survey: old.survey,
      held: Holds.of(old.held),
      building: old.building,
      required: old.required,
      marks: old.marks,
    }
  }
}

// This is how it was saved while only one corner could be held.
data LotV2 {
  name: Text = "",
  deed: Entry = blank_deed,
  survey: Entry = blank_survey,
  held: CornerPair? = none,
  building: Building? = none,
  required: Distances = all_round(10.00),
  marks: Marks = unmarked,
}

pub LotV2 is Json {
  version = 2
  fn upgrade(take old: LotV1) -> LotV2 {
    LotV2 {
      name: old.name,
      deed: old.deed,
      survey: old.survey,
      held: old.held,
      building: old.building,
      required: all_round(old.required),
      marks: unmarked,
    }
  }
}

// This is how it was saved while the page had one distance.
data LotV1 {
  name: Text = "",
  deed: Entry = blank_deed,
  survey: Entry = blank_survey,
  held: CornerPair? = none,
  building: Building? = none,
  required: RequiredFeet = 10.00,
}

pub LotV1 is Json

// Takes its building to be in the right place on its survey, as that now reads.
pub fn Lot.confirmed(self) -> Lot {
  Lot { ..self, building: @building?.confirmed_on(Description(@survey).outline) }
}

pub fn Lot.marked(self, kinds: [Kind]) -> Lot {
  survey = Description(@survey).outline
  var marks = unmarked
  for line, kind in kinds { marks.mark(survey, line, kind) }
  Lot { ..self, marks }
}

pub fn Lot.entry(self, source: Source) -> edit Entry {
  if source == :deed { @deed } else { @survey }
}
