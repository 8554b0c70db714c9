// Finds the quality that the fox says he means, as in "as smooth as honey".
part of compliments

// The quality that the words end by naming, as in "clear as", "clear, like" or "clearer than".
fn quality_named_by(words: [Text]) -> Quality? {
  match words {
    [.., "more", adjective, "than"] if Quality.from_name(adjective) is some(quality) => quality
    [.., comparative, "than"] => comparative_words.get(comparative)
    [.., "as" | "like"] =>
      Quality.from_name(try words[..words.size - 1].last_where(word => word != punctuation))
    else => none
  }
}

// The one nearest to the image counts, and not the preamble of "Foolish as it sounds, your voice is
// like a dove".
fn quality_spelled_out(subject: Subject, image: Image, words: [Text]) -> Quality? {
  start = if subject.at < image.at { subject.at } else { 0 }
  for at in reverse start + 1..image.at {
    if quality_named_by(words[..at + 1]) is some(quality) { return quality }
  }

  none
}
