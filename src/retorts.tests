test "every remark can be made with several things" {
  retorts = Repertoire(0).retorts
  for remark in Remark.all { expect retorts.count(retort => retort.remark == remark) >= 2 }
  for retort in retorts {
    expect retort.thing.qualities.has(retort.disowned())
      and retort.disowned() != retort.remark.quality
  }
}

test "she doesn't repeat herself, even when the fox does" (seed: u64) {
  var repertoire = Repertoire(seed), made = List<Retort>()
  for _ in 0..12 {
    retort = repertoire.answer(:repeated, :river)
    expect retort.remark.tone == :bored and retort.thing != :river and not made.has(retort)
    made.push(retort)
  }
}
