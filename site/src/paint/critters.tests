import ./space { place_of }

test "an animal is drawn walking to its new patch, and is gone when it dies" (species: Species) {
  animal = Animal { id: 7, species, spot: 0, body: 20 }
  var critters = Critters([animal])
  critters.follow([Animal { ..animal, spot: 7 }], 0.0, 0.1)
  expect critters.by_id[7].place.length() < 30.0
  for _ in 0..150 { critters.follow([Animal { ..animal, spot: 7 }], 0.0, 0.1) }
  expect (critters.by_id[7].place - place_of(7)).length() < 20.0
  critters.follow([], 0.0, 0.1)
  expect critters.by_id.is_empty()
}
