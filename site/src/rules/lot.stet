// Everything that the clerk has entered about one lot. This is what the browser saves.
import json { Json }
import ./description { Entry }
import ./pairing { CornerPair }

pub table Source | title: Str {
  deed           | "Deed"
  survey         | "Survey"
}

pub fn Source.other(self) -> Source {
  if self == :deed { :survey } else { :deed }
}

// An old deed was run with a compass and a chain, so less is asked of it than of a survey.
pub data Lot {
  name: Text = "",
  deed: Entry = Entry { standard: 1000 },
  survey: Entry = Entry { standard: 10_000 },
  held: CornerPair? = none,
}

pub Lot is Json

pub fn Lot.entry(self, source: Source) -> edit Entry {
  if source == :deed { @deed } else { @survey }
}
