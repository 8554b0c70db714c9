// Finds the compliment in a line of the fox's. She listens for the words that she knows, and lets
// the rest go by.
import unicode
import ./features { Feature }
import ./qualities { Quality }
import ./things { Thing }

part hearing/denials
part hearing/further_things
part hearing/grammar
part hearing/images
part hearing/lexicon
part hearing/named_qualities
part hearing/small_talk
part hearing/subjects
part hearing/two_features
part hearing/words
part phrasing/images
part phrasing/likeness
part phrasing/small_talk
part phrasing/terms
part phrasing/two_features

pub data Compliment {
  feature: Feature,
  thing: Thing,
  meant: Quality? = none,            // The fox may spell it out, as in "as smooth as honey".
  further_things: List<Thing> = [],  // Such as the fire in "a river of fire".
}

// Why a line isn't a compliment.
pub type Muddle = nothing_known | no_thing(Feature) | no_feature(Thing) | several_features | negated

pub fn parse(line: Str) -> Compliment {
  spec typed = split_words(line)

  // She says "one part of me at a time" of every line that praises two features, and of no other.
  claim (fails Muddle.several_features)
    == any subject: Subject { is_subject(typed, subject) and praises_two(typed, subject) }

  // Whatever the verb, she hears the thing that the feature is said to be like.
  claim every subject: Subject {
    every link in 0..typed.size {
      every image in 0..typed.size {
        if is_subject(typed, subject)
            and likens(typed, subject, link, image)
            and not praises_two(typed, subject) {
          if is_negated(typed, image) {
            fails Muddle.negated
          } else {
            succeeds
              and result.feature == subject.feature
              and thing_words.get(typed[image]) == result.thing
          }
        }
      }
    }
  }

  // Whatever comes before it, she never reads a thing in a greeting, or cheese that's asked for.
  // No small talk mixes the metaphor. Every other thing after the one that she reads can mix it, up
  // to a "my" or a denial, and no further.
  claim if succeeds {
    any subject: Subject {
      is_subject(typed, subject) and any image in 0..typed.size {
        is_read_from(result, typed, subject, image) and not is_small_talk(typed, subject, image)
      }
    }
  }

  words = split_words(line)
  owned = owned_subjects(words)
  subject = owned.first() else implied_subject(words) else {
    image = first_image(words.map(word => thing_words.get(word)), 0) else fail Muddle.nothing_known
    fail Muddle.no_feature(image.thing)
  }

  if praises_several(subject, owned, words) { fail Muddle.several_features }

  sentence = Sentence(words, subject)
  image = sentence.image() else fail Muddle.no_thing(subject.feature)
  if has_negation_before(words, max(subject.at, image.at)) { fail Muddle.negated }

  Compliment {
    feature: subject.feature,
    thing: image.thing,
    meant: quality_spelled_out(subject, image, words),
    further_things: sentence.further_things(image),
  }
}
