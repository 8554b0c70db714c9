// Small pieces of English.

// Joins words as in "flowing, cold and endless".
pub fn listed(words: [Text], conjunction: Str = "and") -> Text {
  if words.size < 2 { return words.join("") }
  "{words[..words.size - 1].join(", ")} {conjunction} {words[words.size - 1]}"
}

pub fn capitalized(text: Str) -> Text {
  initial = text.first_bytes(1)
  initial.upper_ascii() + text.trim_prefix(initial)
}

pub fn signed(number: Int) -> Text {
  if number < 0 { "{number}" } else { "+{number}" }
}

expect listed([]) == ""
expect listed(["cold"]) == "cold"
expect listed(["flowing", "cold", "endless"], "or") == "flowing, cold or endless"
expect capitalized("a river") == "A river"
expect capitalized("") == ""
