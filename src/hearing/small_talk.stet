// Tells the things in a line from its small talk, which she passes over by rule 9: the cheese that
// the fox asks for, and the queen of "my queen".
part of compliments

// What one word is to her. Cheese after a "like" is in between, since it's small talk unless rule 7
// needs it. It's the thing of "like some cheese", but "like a river of cheese" isn't mixed.
type Mention =
  | nothing            // It's no word for a thing, or it's small talk.
  | thing(Thing)       // She notices it wherever she looks for a thing.
  | cheese_after_like  // Only rule 7 takes it for a thing.

// The thing that rule 7 finds here.
fn Mention.comparable(self) -> Thing? {
  match self {
    :nothing => none
    :thing(thing) => thing
    :cheese_after_like => :cheese
  }
}

// A line that has a feature, with a mention for each of its words.
type Sentence { words: [Text], subject: Subject, mentions: List<Mention> }
  claim are_mentions(@mentions, @words, @subject, @words.size)

fn Sentence.new(words: [Text], subject: Subject) -> Sentence {
  claim result.words == words and result.subject == subject

  var mentions = List<Mention>(), is_greeting = false, follows_like = false
  for at, word in words {
    invariant are_mentions(mentions, words, subject, at)
    invariant at == 0 or is_greeting == is_in_greeting(words, subject, at - 1)
    invariant follows_like == is_after_like(words, at)

    if at == 0 or words[at - 1] == punctuation { is_greeting = opens_greeting(subject, words, at) }
    mentions.push(if is_greeting { :nothing } else { mention_at(words, at, follows_like) })

    // The "like" doesn't reach the cheese of "as ever, drop the cheese" or "I'd like some cheese".
    if word == punctuation { follows_like = false }
    if comparing_words.has(word) {
      follows_like = words[..at + 1] is not [.., "would", "like"] | [.., "i", "d", "like"]
    }
  }

  Sentence { words, subject, mentions }
}

// What a word outside a greeting is to her. It's asked of every word, and is slower as a call.
inline fn mention_at(words: [Text], at: Size, follows_like: Bool) -> Mention {
  thing = thing_words.get(words[at]) else return :nothing
  if thing is not :cheese or words[..at] is [.., "is" | "are"] { return :thing(thing) }
  if follows_like { :cheese_after_like } else { :nothing }
}

// Whether the words from `start` to the next punctuation are like "good morning to you".
fn opens_greeting(subject: Subject, words: [Text], start: Size) -> Bool {
  proved require start < words.size
  claim result == starts_greeting(words, subject, start)

  if words[start] is not "my" | "o" | "good" { return false }
  for at in start..words.size {
    if words[at] == punctuation { break }

    // The subject may be a "you're", which isn't among the words for features.
    if at == subject.at or feature_words.has(words[at]) or links.has(words[at]) { return false }
  }

  true
}
