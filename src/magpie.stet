// The fox's rival, who knows only the obvious. He takes no account of her mood or her insecurities.
import ./compliments { Compliment }
import ./features { Feature }
import ./readings { Reading }
import ./things { Thing }

// What he expects the comparison to earn, which is 0 if nothing can be said of the feature.
fn obvious_worth(thing: Thing, feature: Feature) -> Int {
  obvious = thing.qualities.first_where(quality => quality.fits(feature)) else return 0
  obvious.worth(feature)
}

// His answer to the thing that the fox has just offered, or none if he's lost for words.
pub fn choose(heard: [Reading], offered: Thing) -> Compliment? {
  fresh = Thing.all.filter(thing => {
    thing.realm == offered.realm
      and thing != offered
      and not heard.any(reading => reading.thing == thing)
  })

  open = Feature.all.filter(feature => fresh.any(thing => obvious_worth(thing, feature) > 0))
  feature = try open.min_by(each => heard.count(reading => reading.feature == each))
  thing = try fresh.max_by(each => obvious_worth(each, feature))
  Compliment { feature, thing }
}

pub fn words_for(compliment: Compliment) -> Text {
  "Your {compliment.feature.name} {compliment.feature.verb} like {compliment.thing.phrase()}."
}
