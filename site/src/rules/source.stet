// Which of a lot's two descriptions something comes from.
pub table Source | title: Str {
  deed           | "Deed"
  survey         | "Survey"
}

pub fn Source.other(self) -> Source {
  if self == :deed { :survey } else { :deed }
}
