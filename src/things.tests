import ./features { Feature }

test "each thing has several qualities, all different and none opposite" {
  for thing in Thing.all {
    expect thing.qualities.size >= 3
    for quality in thing.qualities {
      expect thing.qualities.count(other => other == quality) == 1
      expect not thing.qualities.has(quality.opposite)
    }
  }
}

test "each quality belongs to something, and fits some feature" {
  quality = each(Quality.all)
  expect Thing.all.any(thing => thing.qualities.has(quality))
  expect Feature.all.any(feature => quality.fits(feature))
}

expect Thing.river.qualities == [:flowing, :cold, :endless]
expect Thing.river.phrase() == "a river"
expect Thing.honey.phrase() == "honey"
