// Finds the things after the one that she reads, which can only mix the metaphor.
part of compliments

// She stops listening at the "my" of "like a river, my queen" or the "not" of "honey, not gravel".
fn further_things(subject: Subject, image: Image, words: [Text], heard: [Thing?]) -> List<Thing> {
  proved require are_heard(heard, words, subject, words.size), image.at < words.size
  claim are_further(result, words, subject, image.at)

  var end = image.at + 1
  while end < words.size and words[end] != "my" and not negations.has(words[end]) { end += 1 }
  images_in(heard).filter(other => image.at < other.at <= end).map(other => other.thing)
}
