// What the crow says. The rules are elsewhere, and this only puts their results into words. Any
// word that differs for the magpie comes from the Audience.
import ./asides { aside }
import ./audiences { Audience }
import ./compliments { Compliment, Muddle }
import ./crow { Flaw, Nerve, Reception, Stroke }
import ./features { Feature }
import ./prose { capitalized, listed }
import ./readings { Reading }
import ./retorts { Retort }
import ./things { Thing }

fn raptures(audience: Audience) -> List<Text> {
  [
    "Oh! Oh, that is going on my tombstone.",
    "At last, a critic.",
    "I must sit down. I am sitting down.",
    "Petrarch never did as much for Laura.",
    "Say it louder, there's a {audience.bystander} in that elm.",
    "How lonely it has been, being the only one who knew.",
    "I would blush, if it showed.",
  ]
}

const approvals: List<Text> = [
  "I have often thought so.",
  "One tries.",
  "It will do for a footnote.",
  "Accurate, if understated.",
  "You may continue.",
]

fn affronts(audience: Audience) -> List<Text> {
  [
    "Well. I did ask.",
    "I have had kinder notices from scarecrows.",
    "I shall remember that in my memoirs.",
    "Et tu, {audience.address}?",
  ]
}

// "A river is flowing, cold and endless."
fn definition(thing: Thing) -> Text {
  verb = if thing is :fireworks { "are" } else { "is" }
  "{capitalized(thing.phrase())} {verb} {listed(thing.qualities.map(quality => "{quality.name}"))}."
}

fn musing(thing: Thing, audience: Audience) -> Text {
  "{capitalized(thing.phrase())}! {aside(thing, audience)}"
}

// "my voice is"
fn my(feature: Feature) -> Text { "my {feature.name} {feature.verb}" }

pub fn on_muddle(muddle: Muddle, audience: Audience) -> Text {
  features = listed(Feature.all.map(feature => "{feature.name}"), "or")
  match muddle {
    :nothing_known =>
      "I don't hear myself in that. You might mention my {features}, and say what it is like."
    :no_thing(feature) =>
      "Yes? {capitalized(my(feature))} like what? It must be something that I have read about. "
        + "Say \"things\", and I shall be delighted to list them."
    :no_feature(thing) => "{musing(thing, audience)} {definition(thing)} But is that my {features}?"
    :several_features => "One part of me at a time, fox. I like to savor."
    :negated => "Shakespeare may say what a lady is not like. You will say what she is like."
  }
}

pub fn on_repeat(compliment: Compliment) -> Text {
  "My {compliment.feature.name}, {compliment.thing.phrase()}, yes. I was there the first time."
}

pub fn on_misfit(compliment: Compliment) -> Text {
  "{definition(compliment.thing)} None of that can be said of my {compliment.feature.name}. "
    + "Is this modern poetry?"
}

pub fn on_apology(withdrawn: Reading) -> Text {
  "My {withdrawn.feature.name}, {withdrawn.thing.phrase()}? I shall forget it, fox. Just this once."
}

pub const on_public_apology = "Not in front of the magpie, fox."
pub const on_second_apology = "One apology is manners, fox. Two is a habit."
pub const on_needless_apology = "Sorry for what, fox? You have said nothing of note."

// Whether the paragraph ends on the reading, as in "my voice is cold."
pub spec fn states(paragraph: Str, reading: Reading) -> Bool {
  paragraph.ends_with("my {reading.feature.name} {reading.feature.verb} {reading.quality.name}.")
}

// Says which quality she took, and why if it wasn't the obvious one.
fn conclusion(reading: Reading) -> Text {
  claim states(result, reading)

  meaning = "{my(reading.feature)} {reading.quality.name}"
  tilt = reading.tilt else return "So {meaning}."
  match tilt {
    :longing => "Can you mean... you do mean that {meaning}."
    :dread => "Oh, don't spare me. I have heard the whispers. You mean that {meaning}."
    :grudge => "After that insult, I know very well which you mean: {meaning}."
    :echo(last) => "And with {last.phrase()} still in my ears, I take it that {meaning}."
    :suggestion => "I shall take your word for it, this once: {meaning}."
    :vanity => "You have been so right so far that I shall take the best of it: {meaning}."
  }
}

// She goes through her exclamations by turns.
fn reaction(reception: Reception, turn: Size, audience: Audience) -> Text {
  match reception.effect {
    :painted(gain) => {
      exclamations = if gain >= 3 {
        raptures(audience)
      } else if gain >= 0 {
        approvals
      } else {
        affronts(audience)
      }

      exclamations[turn % exclamations.size]
    }
    :already_known => "But we had established that."
    :contradicted(Stroke { reading: earlier, owner, .. }) => {
      who: Text = if owner == reception.speaker { "you" } else { "the {owner.name}" }
      "But {who} likened my {earlier.feature.name} to {earlier.thing.phrase()}, and that meant "
        + "{earlier.quality.name}. A contradiction, {audience.address}! I shall believe neither."
    }
  }
}

fn criticism(flaw: Flaw, thing: Thing) -> Text {
  match flaw {
    :mixed_metaphor(other) =>
      "Both {other.phrase()} and {thing.phrase()}? One from {other.realm.phrase} and one from "
        + "{thing.realm.phrase}? That is a mixed metaphor."
    :secondhand(feature) =>
      "{capitalized(thing.phrase())} again? A hand-me-down from my {feature.name}."
  }
}

fn confession(nerve: Nerve) -> Text {
  match nerve {
    :confided(worry) => "{capitalized(worry.critic)} once called my {worry.feature.name} {worry.dread.name}, you know. "
      + "Nobody ever says {worry.cure().name}. Not that I think about it."
    :lingering(worry) => "I am still waiting to be convinced about {worry.cure().name}."
    :reassured(worry) =>
      "And to think that I lay awake because {worry.critic} said {worry.dread.name}! "
        + "Excuse me. There is something in my eye."
  }
}

// Returns a paragraph for each thought.
pub fn on_reception(
  compliment: Compliment,
  reception: Reception,
  turn: Size,
  audience: Audience,
) -> List<Text> {
  claim any paragraph in result { states(paragraph, reception.reading) }

  reading = reception.reading

  // She only shows off her learning if there's no fault of style to point out.
  opener = if reception.flaw is some(flaw) {
    criticism(flaw, reading.thing)
  } else {
    musing(reading.thing, audience)
  }

  var reasoning = definition(reading.thing)
  if compliment.meant is some(meant) and meant != reading.quality {
    reasoning += " You say {meant.name}, but the author is dead."
  }

  var feelings = reaction(reception, turn, audience)
  if reception.nerve is some(nerve) { feelings += " {confession(nerve)}" }

  [opener, "{reasoning} {conclusion(reading)}", feelings]
}

pub fn on_fox(retort: Retort) -> Text {
  remark = retort.remark
  denial = if remark.tone is :pleased { "of course, not" } else { "and certainly not" }
  "Your {remark.subject} like {retort.thing.phrase()}, fox: {remark.quality.name}, "
    + "{denial} {retort.disowned().name}."
}
