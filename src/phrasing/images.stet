// What she makes of a line's things: which are images, which she may read, and which are further
// things, that can only mix the metaphor.
part of compliments

spec fn ends_row(named: [Thing?], at: Int) -> Bool {
  0 <= at < named.size and named[at] is not none and (at + 1 == named.size or named[at + 1] is none)
}

spec fn may_read(words: [Text], subject: Subject, image: Int, thing: Thing) -> Bool {
  noticed_at(words, subject, image) == thing
    or (is_likeness(words, subject, image) and thing_words.get(words[image]) == thing)
}

spec fn has_sign_off(words: [Text], from: Int, to: Int) -> Bool {
  0 <= from
    and to <= words.size
    and any at in from..to { words[at] == "my" or is_negation(words[at]) }
}

// The thing at this position, if it can mix the metaphor of the one at `image`.
spec fn further_at(words: [Text], subject: Subject, image: Int, at: Int) -> Thing? {
  if at <= image or noticed_at(words, subject, at + 1) is not none { return none }
  if has_sign_off(words, image + 1, at) { none } else { noticed_at(words, subject, at) }
}

spec fn are_further(things: [Thing], words: [Text], subject: Subject, image: Int) -> Bool {
  every thing in things {
    any at in 0..words.size { further_at(words, subject, image, at) == thing }
  }
    and every at in 0..words.size {
      if further_at(words, subject, image, at) is some(thing) { things.has(thing) }
    }
}

// Whether this is what she should hear, if the thing that she reads is the one at `image`.
spec fn is_read_from(compliment: Compliment, words: [Text], subject: Subject, image: Int) -> Bool {
  may_read(words, subject, image, compliment.thing)
    and are_further(compliment.further_things, words, subject, image)
}
