// The stakes. When the fox upsets her she eats half of what's left, so there's always some to win.
import ./crow { Crow, Verdict }
import ./flatterers { Flatterer }

pub fn provokes_bite(verdict: Verdict) -> Bool {
  :received(reception) = verdict else return false
  is_upset = reception.reading.worth() < 0 or reception.effect is :contradicted(_)
  is_upset and reception.speaker is :fox
}

// Who gets the cheese when she sings. A tie goes to the fox.
pub fn winner(crow: Crow) -> Flatterer {
  if crow.share(:magpie) > crow.share(:fox) { :magpie } else { :fox }
}

pub table remnant(bites: Int) -> Str {
  0     => "the whole cheese"
  1     => "half of the cheese"
  2     => "a quarter of the cheese"
  3     => "an eighth of the cheese"
  4..=7 => "a crumb of cheese"
  else  => "little more than the idea of a cheese"
}

pub table moral(bites: Int) -> Str {
  0     => "No one is so well read that she can't be read."
  1..=3 => "A flatterer lives on those who listen, less expenses."
  else  => "Comparisons are odious."
}
