import ./compliments

fn plainly(line: Str) -> Quality? { interpret(compliments.parse(line))?.quality }

test plainly {
  "your voice is like a river" => :flowing
  "your eyes are like a river" => :cold
  "your beak is like a river"  => :endless
  "your beak is like a brook"  => none
}
