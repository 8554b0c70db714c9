// Who hears her, and the words of hers that depend on it. A remark that the magpie may hear takes
// each such word from here, and never says "fox" or "magpie" of its own.
import ./flatterers { Flatterer }

// `address` is what she calls the one that she's answering, and `fox_pronoun` is how she refers to
// the fox. `bystander` is a bird who might overhear, and who mustn't be taken for the rival.
pub table Audience | address: Str | fox_pronoun: Str | bystander: Str {
  fox_alone        | "fox"        | "you"            | "magpie"
  fox_with_rival   | "fox"        | "you"            | "jackdaw"
  magpie           | "magpie"     | "him"            | "jackdaw"
}

pub table audience_for(speaker: Flatterer, has_rival: Bool) -> Audience {
  :fox    | false => :fox_alone
  :fox    | true  => :fox_with_rival
  :magpie | _     => :magpie
}
