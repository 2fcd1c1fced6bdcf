fn prints_along(places: [Spot]) -> List<Text> {
  var prints = Prints.plain, labels = List<Text>()
  for spot in places {
    prints = leaving(spot, prints)
    labels.push(prints.label())
  }

  labels
}

test "a stain marks three stretches, and then it's gone" {
  expect prints_along([:doormat, :mud, :ball, :cake, :cat])
    == ["clean", "fresh mud", "fading mud", "faint mud", "clean"]
}

test "a new spill covers the old one, and the bath washes it off" {
  expect prints_along([:flour, :paint, :bath]) == ["fresh flour", "fresh paint", "clean"]
}
