// The stakes. When she's upset she eats half of what's left, so there's always some to win.
import ./crow { Verdict }

pub fn provokes_bite(verdict: Verdict) -> Bool {
  :received(reception) = verdict else return false
  reception.reading.worth() < 0 or reception.effect is :contradicted(_)
}

pub table remnant(bites: Int) -> Str {
  0     => "the whole cheese"
  1     => "half of the cheese"
  2     => "a quarter of the cheese"
  3     => "an eighth of the cheese"
  4..=7 => "a crumb of cheese"
  else  => "little more than the idea of a cheese"
}

pub table moral(bites: Int) -> Str {
  0     => "No one is so well read that she can't be read."
  1..=3 => "A flatterer lives on those who listen, less expenses."
  else  => "Comparisons are odious."
}
