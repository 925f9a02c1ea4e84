fn rolls(seed: u32, occasion: Int) -> List<Int> {
  var dice = Dice(seed, occasion)
  List.filled_by(8, _ => dice.below(1000))
}

expect rolls(1, 5) == rolls(1, 5)
expect rolls(1, 5) != rolls(1, 6) and rolls(1, 5) != rolls(2, 5)

test "a quarter of a unit is a whole one about a quarter of the time" {
  var dice = Dice(7, 0), total = 0
  for _ in 0..4000 { total += dice.share(25, certain / 100) }
  expect 900 < total < 1100
}

test "a share that comes out whole owes nothing to chance" (seed: u32) {
  var dice = Dice(seed, 0)
  expect dice.share(300, certain / 100) == 3
  expect dice.happens(certain) and not dice.happens(0)
}
