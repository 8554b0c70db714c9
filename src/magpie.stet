// The fox's rival, who knows only the obvious. He takes no account of her mood or her insecurities.
import ./compliments { Compliment }
import ./features { Feature }
import ./readings { Reading }
import ./things { Thing }

// What he expects the comparison to earn, which is 0 if nothing can be said of the feature.
fn obvious_worth(thing: Thing, feature: Feature) -> Int {
  claim every at, quality in thing.qualities {
    if thing.qualities[..at].all(earlier => earlier.worth(feature) == 0) {
      quality.worth(feature) == 0 or result == quality.worth(feature)
    }
  }

  claim (result == 0) == thing.qualities.all(quality => quality.worth(feature) == 0)

  obvious = thing.qualities.first_where(quality => quality.fits(feature)) else return 0
  obvious.worth(feature)
}

fn is_fresh(heard: [Reading], offered: Thing, thing: Thing) -> Bool {
  thing.realm == offered.realm
    and thing != offered
    and not heard.any(reading => reading.thing == thing)
}

fn readings_of(heard: [Reading], feature: Feature) -> Size {
  // The claims about his choice rest on this one.
  claim result == heard.filter(reading => reading.feature == feature).size

  heard.count(reading => reading.feature == feature)
}

spec fn is_option(heard: [Reading], offered: Thing, feature: Feature, thing: Thing) -> Bool {
  thing.realm == offered.realm
    and thing != offered
    and obvious_worth(thing, feature) > 0
    and every reading in heard { reading.thing != thing }
}

// Whether he'd make the choice at least as soon as he'd compare this feature to this thing.
spec fn prefers(heard: [Reading], choice: Compliment, feature: Feature, thing: Thing) -> Bool {
  if feature == choice.feature {
    lead = obvious_worth(choice.thing, feature) - obvious_worth(thing, feature)
    return lead > 0 or (lead == 0 and Int(choice.thing) <= Int(thing))
  }

  fewer = readings_of(heard, feature) - readings_of(heard, choice.feature)
  fewer > 0 or (fewer == 0 and Int(choice.feature) < Int(feature))
}

spec fn is_in_order(things: [Thing]) -> Bool {
  every j in 0..things.size {
    every i in 0..j { Int(things[i]) < Int(things[j]) }
  }
}

// His answer to the thing that the fox has just offered, or none if he's lost for words.
pub fn choose(heard: [Reading], offered: Thing) -> Compliment? {
  // He pays a plain compliment, from among his options.
  claim if result is some(choice) {
    is_option(heard, offered, choice.feature, choice.thing)
      and choice.meant is none
      and choice.further_things.is_empty()
  }

  // He's only lost for words if he has no option, and he never passes over a better one.
  claim every feature: Feature {
    every thing: Thing {
      if is_option(heard, offered, feature, thing) {
        result is some(choice) and prefers(heard, choice, feature, thing)
      }
    }
  }

  fresh = Thing.all.filter(each => is_fresh(heard, offered, each))
  open = Feature.all.filter(feature => fresh.any(thing => obvious_worth(thing, feature) > 0))
  prove every thing: Thing { Thing.all[Int(thing)] == thing }
  prove every feature: Feature {
    every thing: Thing {
      is_option(heard, offered, feature, thing)
        == (fresh.has(thing) and obvious_worth(thing, feature) > 0)
    }
  }

  prove every feature: Feature {
    every thing: Thing {
      if is_option(heard, offered, feature, thing) { open.has(feature) }
    }
  }

  // Each search takes the first of its equals, and both lists are still in the order of their
  // tables.
  feature = try open.min_by(each => readings_of(heard, each))
  prove every j in 0..open.size {
    every i in 0..j { Int(open[i]) < Int(open[j]) }
  }

  prove every other in open {
    readings_of(heard, feature) < readings_of(heard, other) or Int(feature) <= Int(other)
  }

  thing = try fresh.max_by(each => obvious_worth(each, feature))
  prove is_in_order(Thing.all)

  Compliment { feature, thing }
}

pub fn words_for(compliment: Compliment) -> Text {
  "Your {compliment.feature.name} {compliment.feature.verb} like {compliment.thing.phrase()}."
}
