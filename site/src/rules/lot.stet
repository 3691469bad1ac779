// Everything that the clerk has entered about one lot.
import json { Json }
import ./building { Building }
import ./description { Description, Entry }
import ./pairing { CornerPair }

pub table Source | title: Str {
  deed           | "Deed"
  survey         | "Survey"
}

pub fn Source.other(self) -> Source {
  if self == :deed { :survey } else { :deed }
}

pub type Feet = Decimal(2)
pub type RequiredFeet = Feet where 0.01 <= it <= 1000.00, "Enter from 0.01 to 1,000 feet."

// An old deed was run with a compass and a chain, so less is asked of it than of a survey.
pub data Lot {
  name: Text = "",
  deed: Entry = Entry { standard: 1000 },
  survey: Entry = Entry { standard: 10_000 },
  held: CornerPair? = none,
  building: Building? = none,
  required: RequiredFeet = 10.00,
}

pub Lot is Json

// Takes its building to be in the right place on its survey, as that now reads.
pub fn Lot.confirmed(self) -> Lot {
  Lot { ..self, building: @building?.confirmed_on(Description(@survey).outline) }
}

pub fn Lot.entry(self, source: Source) -> edit Entry {
  if source == :deed { @deed } else { @survey }
}
