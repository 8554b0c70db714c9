// The crow's own comparisons, which she makes about the fox.
import random
import ./crow { Verdict }
import ./features { Feature }
import ./qualities { Quality }
import ./things { Thing }

pub type Tone = pleased | offended | bored | baffled

// Something that she might want to say about the fox.
pub table Remark    | tone: Tone | subject: Str         | quality: Quality {
  smooth_tongue     | :pleased   | "tongue is"          | :smooth
  warm_coat         | :pleased   | "coat is"            | :warm
  sharp_judgment    | :pleased   | "judgment is"        | :sharp
  graceful_manners  | :pleased   | "manners are"        | :graceful
  flowing_prose     | :pleased   | "prose is"           | :flowing
  soft_tail         | :pleased   | "tail is"            | :soft
  deep_insight      | :pleased   | "insight is"         | :deep
  sweet_nature      | :pleased   | "nature is"          | :sweet
  bright_future     | :pleased   | "future is"          | :bright
  clear_conscience  | :pleased   | "conscience is"      | :clear
  rough_manners     | :offended  | "manners are"        | :rough
  sour_breath       | :offended  | "breath is"          | :sour
  lowly_pedigree    | :offended  | "pedigree is"        | :lowly
  heavy_touch       | :offended  | "touch is"           | :heavy
  frail_hopes       | :offended  | "hopes of lunch are" | :frail
  endless_talk      | :bored     | "conversation is"    | :endless
  ancient_material  | :bored     | "material is"        | :ancient
  tiny_repertoire   | :bored     | "repertoire is"      | :tiny
  murky_meaning     | :baffled   | "meaning is"         | :murky
  fickle_opinions   | :baffled   | "opinions are"       | :fickle
  shallow_schooling | :baffled   | "education is"       | :shallow
}

pub type Retort { pub readonly remark: Remark, pub readonly thing: Thing }
  // She holds herself to her own vocabulary too.
  claim @thing.qualities.has(@remark.quality)

// The quality that she makes a point of not meaning: the least kind of the others if she's pleased,
// and otherwise the kindest.
pub fn Retort.disowned(self) -> Quality {
  others = @thing.qualities
    .filter(quality => quality != @remark.quality)
    .sorted_by(quality => Feature.all.sum(feature => Int(quality.worth(feature))))
  disowned = if @remark.tone is :pleased { others.first() } else { others.last() }
  disowned else panic("every thing has several qualities")
}

fn tone_of(verdict: Verdict) -> Tone {
  match verdict {
    :repeated => :bored
    :misfit => :baffled
    :received(reception) => match reception.effect {
      :contradicted(_) => :baffled
      _ if reception.reading.worth() < 0 => :offended
      :already_known => :bored
      :painted(_) => match reception.flaw {
        some(:mixed_metaphor(_)) => :baffled
        some(:secondhand(_)) => :bored
        none => :pleased
      }
    }
  }
}

// Every retort that she can make, with those that she has used most recently at the back.
pub type Repertoire { retorts: List<Retort> }

pub fn Repertoire.new(seed: u64) -> Repertoire {
  var retorts = List<Retort>(), rng = random.new(seed)
  for remark in Remark.all {
    for thing in Thing.all {
      // Nobody is flattered or hurt by being compared to himself.
      if thing.qualities.has(remark.quality) and thing is not :fox {
        retorts.push(Retort { remark, thing })
      }
    }
  }

  rng.shuffle(edit retorts)
  Repertoire { retorts }
}

// She never borrows the thing that the fox has just offered.
pub fn Repertoire.answer(edit self, verdict: Verdict, offered: Thing) -> Retort {
  tone = tone_of(verdict)
  chosen = @retorts.first_where(retort => retort.remark.tone == tone and retort.thing != offered)
    else panic("every tone has retorts about several things")
  @retorts.sort_by(retort => (retort.remark == chosen.remark, retort == chosen))
  chosen
}
