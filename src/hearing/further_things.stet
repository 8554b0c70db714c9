// Finds the things after the one that she reads, which can only mix the metaphor.
part of compliments

// She stops listening at the "my" of "like a river, my queen" or the "not" of "honey, not gravel".
fn Sentence.further_things(self, image: Image) -> List<Thing> {
  proved require image.at < @words.size
  claim are_further(result, @words, @subject, image.at)

  var end = image.at + 1
  while end < @words.size and @words[end] != "my" and not negations.has(@words[end]) { end += 1 }
  prove not has_sign_off(@words, image.at + 1, end)
  further = @noticed_images().filter(other => image.at < other.at <= end)
  prove every other in further {
    other.at < @words.size and further_at(@words, @subject, image.at, other.at) == other.thing
  }

  further.map(other => other.thing)
}
