// Finds the words by which a description takes some land back out of what its calls enclose.

const exception_words: List<Text> = ["except", "excepting", "excluding", "reserving", "less"]

pub fn has_exception(text: Str) -> Bool {
  words = words_of(text)
  for at, word in words {
    is_estimate = at >= 2 and words[at - 2..at + 1] == ["more", "or", "less"]
    if exception_words.has(word) and not is_estimate { return true }
  }

  false
}

// A call's tokens won't do, since they keep a closing quote in its word, and respell "m/l".
fn words_of(text: Str) -> List<Text> {
  letters =
    text.lower_ascii().char_list().map(char => if char is 'a'..='z' { "{char}" } else { " " })
  letters.join("").split_text(" ").filter(word => word != "").map(word => Text(word))
}
