test "no word of her grammar is a thing or a feature" {
  for word in links
      + articles
      + negations
      + other_owners
      + other_people
      + ["your", "thy", "thine", "you", "and", "or", "majesty", punctuation] {
    expect not thing_words.has(word) and not feature_words.has(word)
  }
}
