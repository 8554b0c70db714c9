// Finds the thing that the feature is compared to.
part of compliments

// A thing, and the position of the word that names it.
data Image { thing: Thing, at: Size }

// Takes the thing that each word names, if any. In "a silver bell", only the bell is an image.
fn images_in(named: [Thing?]) -> List<Image> {
  claim are_images(result, named)

  var images = List<Image>()
  for at in 0..named.size {
    thing = named[at] else continue
    if at + 1 < named.size and named[at + 1] is not none { continue }
    images.push(Image { thing, at })
  }

  images
}

// The first image from `start` on.
fn first_image(named: [Thing?], start: Size) -> Image? {
  claim every at in start..(result?.at else named.size) { not ends_row(named, at) }
  claim if result is some(image) {
    start <= image.at and ends_row(named, image.at) and named[image.at] == image.thing
  }

  images_in(named).first_where(image => image.at >= start)
}

// Whether this is the first "as" of "as jet black as night", which compares nothing. In "sweet as
// honey smooth as silk" and "black as coal yet as bright", it does compare.
fn opens_as_pair(words: [Text], named: [Thing?], at: Size) -> Bool {
  [before, "as", _, adjective, "as", ..] = words[at - 1..] else return false
  named[at + 1] is not none
    and Quality.from_name(before) is none
    and adjective != punctuation
    and adjective is not "and" | "or" | "but" | "yet"
    and named[at + 4..].any(thing => thing is not none)
}

// Where she stops looking for rule 7's link. That's the line's end, or else just after the first
// thing that an article marks, as in "is a river that burns like fire".
fn link_limit(subject: Subject, words: [Text], heard: [Thing?]) -> Size {
  proved require are_heard(heard, words, subject, words.size)
  claim result <= words.size
  claim every at in subject.at..words.size { is_within_reach(words, subject, at) == (at < result) }

  var has_article = false
  for at in subject.at..words.size {
    invariant has_article == any earlier in subject.at..at { words[earlier] is "a" | "an" | "the" }
    invariant is_within_reach(words, subject, at)

    if has_article and heard[at] is not none { return at + 1 }
    if articles.has(words[at]) { has_article = true }
  }

  words.size
}

// The position of the "like", "as" or "than" that compares the subject to something. If she'd skip
// them all, it's the last "as" that she'd skip only for cheese, which she then passes over.
fn comparing_word(subject: Subject, words: [Text], heard: [Thing?], offered: [Thing?]) -> Size? {
  proved require are_heard(heard, words, subject, words.size)
  proved require are_offered(offered, words, subject, words.size)
  claim every link in 0..words.size { (result == link) == is_counted(words, subject, link) }
  claim if result is some(link) { link < words.size }

  var last_resort: Size? = none
  for at in subject.at + 1..link_limit(subject, words, heard) {
    invariant every earlier in subject.at + 1..at { not is_comparing(words, subject, earlier) }
    invariant if last_resort is some(link) {
      subject.at < link < at and is_opened_by_cheese(words, subject, link)
    }

    invariant every later in (last_resort else subject.at) + 1..at {
      not is_opened_by_cheese(words, subject, later)
    }

    if not comparing_words.has(words[at]) { continue }
    prove is_within_reach(words, subject, at)
    prove opens_as_pair(words, offered, at) == is_opening_as(words, subject, at)
    if not opens_as_pair(words, offered, at) { return at }
    if not opens_as_pair(words, heard, at) { last_resort = at }
  }

  last_resort
}

// The thing that rule 7 gives, which is the swan in "your wings dart like a swan".
fn likeness(subject: Subject, words: [Text], heard: [Thing?]) -> Image? {
  proved require are_heard(heard, words, subject, words.size)
  claim keeps_to_likeness(result, words, subject)
  claim if result is some(image) {
    is_likeness(words, subject, image.at) and thing_words.get(words[image.at]) == image.thing
  }

  offered = things_offered(subject, words, heard)
  link_at = try comparing_word(subject, words, heard, offered)

  // Read as a thing, the cheddar of "as cheddar gold as the sun" would make her skip this "as".
  skips_cheese = opens_as_pair(words, offered, link_at) and heard[link_at + 1] is none
  image = try first_image(offered, if skips_cheese { link_at + 2 } else { link_at + 1 })
  prove likens(words, subject, link_at, image.at)
  image
}

// The images after the subject count, so that "Honey, your voice is like a kazoo" isn't about
// honey. Those before it only count in a sentence that's turned around: "Like honey is your voice".
fn image_for(subject: Subject, words: [Text], heard: [Thing?]) -> Image? {
  proved require are_heard(heard, words, subject, words.size)
  claim keeps_to_likeness(result, words, subject)
  claim if result is some(image) { may_read(words, subject, image.at, image.thing) }

  if likeness(subject, words, heard) is some(image) { return image }
  images = images_in(heard)
  later = images.first_where(image => image.at > subject.at)
  is_turned_around = later is none and not words[subject.at..].any(word => links.has(word))
  if is_turned_around { images.first() } else { later }
}
