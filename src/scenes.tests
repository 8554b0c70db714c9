import ./compliments
import ./flatterers { Flatterer }
import ./helpers { eulogy }

// The magpie pays the first of the compliments, and the fox pays the rest.
fn praised(by_magpie: Size) -> Crow {
  var crow = Crow([])
  for at, line in eulogy {
    speaker: Flatterer = if at < by_magpie { :magpie } else { :fox }
    _ = crow.hear(compliments.parse(line), speaker)
  }

  crow
}

test "the magpie gets whatever is left of the cheese, but only with the larger share" {
  expect ending(praised(5), 2) == [
    "Down falls a quarter of the cheese, and the magpie has it before it lands.",
    "",
    "Moral: There is always a smoother tongue.",
  ]
  expect ending(praised(each(0, 3, 4)), 2) == [
    "Down falls a quarter of the cheese, and you are under it.",
    "",
    "Moral: A flatterer lives on those who listen, less expenses.",
  ]
}

test "the mirror marks the magpie's beliefs, and no others" {
  rows = mirror(praised(1))
  expect rows.has("- beak: sharp as a sword (+3, magpie)")
  expect rows.has("- voice: sweet as honey (+3)")
}
