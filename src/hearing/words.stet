// Splits a line into its words, in lowercase.
part of compliments

// What punctuation leaves among the words, so that "ice, fire" isn't taken for one compound noun.
// It's the empty piece that splitting leaves beside a mark, which no real word can be.
const punctuation = ""

// These part two words even with no space after them, as a hyphen or an apostrophe doesn't.
const pauses: [Str] = [",", ";", ":", ".", "!", "?", "—", "…"]

// Words are made of letters and the digits 0 to 9. Unicode counts this apostrophe as a letter.
fn parts_words(c: Char) -> Bool { c == 'ʼ' or not (unicode.is_letter(c) or c.is_digit()) }

// Before a mark or the line's end, "your grace" is her title and not her bearing. "Grace" is a word
// for her bearing, but "majesty" is no word of hers, so once it's swapped in she lets it go by.
fn hear_title(edit words: List<Text>) {
  if words is [.., "your", "grace"] { words[words.size - 1] = "majesty" }
}

fn split_words(line: Str) -> List<Text> {
  var words = List<Text>(), spaced = unicode.lower(line)
  for pause in pauses {
    if spaced.contains(pause) { spaced = spaced.replace(pause, "{pause} ") }
  }

  for chunk in unicode.words(spaced) {
    for at, word in unicode.split_where(chunk, parts_words) {
      follows_mark = at > 0 or word == punctuation
      if follows_mark { hear_title(edit words) }
      words.push(word)
    }
  }

  hear_title(edit words)
  words
}
