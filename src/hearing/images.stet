// Finds the thing that the feature is compared to.
part of compliments

// A thing, and the position of the word that names it. Of several in a row, as in "a silver bell",
// only the last is an image.
data Image { thing: Thing, at: Size }

// The first image from `start` on, given the thing that each word names, if any.
fn first_image(named: [Thing?], start: Size) -> Image? {
  claim every at in start..(result?.at else named.size) { not ends_row(named, at) }
  claim if result is some(image) {
    start <= image.at and ends_row(named, image.at) and named[image.at] == image.thing
  }

  for at in start..named.size {
    thing = named[at] else continue
    if at + 1 == named.size or named[at + 1] is none { return Image { thing, at } }
  }

  none
}

// The images that owe nothing to rule 7, in order.
fn Sentence.noticed_images(self) -> List<Image> {
  claim every image in result {
    noticed_at(@words, @subject, image.at) == image.thing
      and noticed_at(@words, @subject, image.at + 1) is none
  }

  claim every at in 0..@words.size {
    if noticed_at(@words, @subject, at) is not none
        and noticed_at(@words, @subject, at + 1) is none {
      result.any(image => image.at == at)
    }
  }

  claim every later in 0..result.size {
    every earlier in 0..later { result[earlier].at < result[later].at }
  }

  var images = List<Image>()
  for at, mention in @mentions {
    :thing(thing) = mention else continue
    if @mentions.get(at + 1) is not some(:thing(_)) { images.push(Image { thing, at }) }
  }

  images
}

// Whether an "as" is the first of a pair, as in "as jet black as night", and so compares nothing.
// A pair needs a thing after each "as", and it's only `paired_by_cheese` if it wouldn't be one
// without cheese that might be small talk.
type Pairing = unpaired | paired | paired_by_cheese

// There's no pair in "sweet as honey smooth as silk" or "black as coal yet as bright".
fn Sentence.pairing(self, at: Size) -> Pairing {
  proved require 0 < at < @words.size
  claim (result is not :unpaired) == is_opening_as(@words, @subject, at)
  claim (result is :paired_by_cheese) == is_opened_by_cheese(@words, @subject, at)

  [before, "as", _, adjective, "as", ..] = @words[at - 1..] else return :unpaired
  first = @mentions[at + 1]
  if first is :nothing or Quality.from_name(before) is not none { return :unpaired }
  if adjective == punctuation or adjective is "and" | "or" | "but" | "yet" { return :unpaired }

  later = @mentions[at + 4..]
  if first is :thing(_) and later.any(mention => mention is :thing(_)) { return :paired }
  if later.any(mention => mention is not :nothing) { :paired_by_cheese } else { :unpaired }
}

// Where she stops looking for rule 7's link. That's the line's end, or else just after the first
// thing that an article marks, as in "is a river that burns like fire".
fn Sentence.link_limit(self) -> Size {
  claim result <= @words.size
  claim every at in @subject.at..@words.size {
    is_within_reach(@words, @subject, at) == (at < result)
  }

  var has_article = false
  for at in @subject.at..@words.size {
    invariant has_article
      == any earlier in @subject.at..at { @words[earlier] is "a" | "an" | "the" }
    invariant is_within_reach(@words, @subject, at)

    if has_article and @mentions[at] is :thing(_) { return at + 1 }
    if articles.has(@words[at]) { has_article = true }
  }

  @words.size
}

// A "like", "as" or "than", and the position from which she looks for its thing.
data Link { at: Size, things_from: Size }

// The link that compares the subject to something, which is the first that doesn't open a pair.
// Cheese alone mustn't leave her with no link. So failing that, she takes the last "as" that's only
// paired by cheese, and passes over any cheese straight after it. That makes "in the dark, as
// diamond bright as cheese" a diamond.
fn Sentence.comparing_link(self) -> Link? {
  claim every at in 0..@words.size { (result?.at == at) == is_counted(@words, @subject, at) }
  claim if result is some(link) {
    link.at < @words.size and link.things_from == things_start(@words, @subject, link.at)
  }

  var last_resort: Link? = none
  for at in @subject.at + 1..@link_limit() {
    invariant every earlier in @subject.at + 1..at { not is_comparing(@words, @subject, earlier) }
    invariant if last_resort is some(link) {
      @subject.at < link.at < at
        and is_opened_by_cheese(@words, @subject, link.at)
        and link.things_from == things_start(@words, @subject, link.at)
    }

    invariant every later in (last_resort?.at else @subject.at) + 1..at {
      not is_opened_by_cheese(@words, @subject, later)
    }

    if not comparing_words.has(@words[at]) { continue }
    prove is_within_reach(@words, @subject, at)
    match @pairing(at) {
      :unpaired => return Link { at, things_from: at + 1 }
      :paired => {}
      :paired_by_cheese => {
        things_from = if @mentions[at + 1] is :cheese_after_like { at + 2 } else { at + 1 }
        last_resort = Link { at, things_from }
      }
    }
  }

  last_resort
}

// The thing that rule 7 gives, which is the swan in "your wings dart like a swan".
fn Sentence.likeness(self) -> Image? {
  claim keeps_to_likeness(result, @words, @subject)
  claim if result is some(image) {
    is_likeness(@words, @subject, image.at) and thing_words.get(@words[image.at]) == image.thing
  }

  link = try @comparing_link()
  image = try first_image(@mentions.map(mention => mention.comparable()), link.things_from)
  prove likens(@words, @subject, link.at, image.at)
  image
}

// The thing that she reads. Failing rule 7, the images after the subject count, so that "Honey,
// your voice is like a kazoo" isn't about honey. Those before it only count in a sentence that's
// turned around: "Like honey is your voice".
fn Sentence.image(self) -> Image? {
  claim keeps_to_likeness(result, @words, @subject)
  claim if result is some(image) { may_read(@words, @subject, image.at, image.thing) }

  if @likeness() is some(image) { return image }
  images = @noticed_images()
  later = images.first_where(image => image.at > @subject.at)
  is_turned_around = later is none and not @words[@subject.at..].any(word => links.has(word))
  if is_turned_around { images.first() } else { later }
}
