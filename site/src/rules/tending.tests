import ./recipes { Recipe }

fn after(changes: [Change], from: Recipe = :empty) -> World {
  var world = from.world()
  for change in changes { tend(edit world, change) }
  world
}

const soil = Change.add(:soil, none)

expect after([:add(:moss, none)]) fails Refusal.no_soil
expect after([:add(:water, none)]) fails Refusal.no_soil
expect after([soil, soil, soil, soil, soil]) fails Refusal.no_room
expect after([soil, :add(:fern, 5), :add(:fern, 5)]) fails Refusal.already_growing
expect after([soil, :add(:snail, 5), :remove(:soil, none)]) fails Refusal.soil_in_use
expect after([soil, :add(:snail, 5), :remove(:snail, 6)]) fails Refusal.none_left

test "there's nothing to take from an empty jar" (item: Item) {
  expect after([:remove(item, none)]) fails Refusal.none_left
}

test "living things go where they're put" {
  world = after([soil, :add(:moss, 3), :add(:fern, 4), :add(:springtails, 5), :add(:snail, 6)])
  expect (world.patches[3].moss, world.patches[4].fern) == (240, 1000)
  expect world.animals.map(animal => animal.spot) == [5, 5, 5, 5, 5, 5, 6]
}

test "a pinch takes six springtails, or all that are there" {
  var world = after([soil, :add(:springtails, 5), :add(:springtails, 9), :add(:snail, 5)])
  for _ in 0..2 { world.welcome(:springtail, 5, 8) }
  for left in [8, 6] {
    tend(edit world, :remove(:springtails, 5))
    expect (world.population(:springtail), world.population(:snail)) == (left, 1)
  }
}

test "each thing can be added until there's no room" {
  // One scoop holds 700 units a patch, so the 17th spoon of 60 takes it past 140%.
  (item, helpings) = each(
    (Item.gravel, 4),
    (Item.water, 17),
    (Item.moss, 61),
    (Item.springtails, 20),
    (Item.snail, 14),
  )
  var world = after([soil])
  for _ in 0..helpings { tend(edit world, :add(item, none)) }
  expect tend(edit world, :add(item, none)) fails Refusal.no_room
}

test "taking out what was just put in restores the totals" (item: Item) {
  before = Recipe.woodland.world()
  world = after([:add(item, none), :remove(item, none)], from: :woodland)
  expect (world.water(), world.carbon()) == (before.water(), before.carbon())
}

test "the woodland holds what its recipe says" {
  world = Recipe.woodland.world()
  expect world.water() == 300 + 11 * 60 * 61
  expect world.carbon() == 3000 + 2 * 190 * 61 + 24 * 240 + 3 * 1000 + 18 * 20 + 2 * 260
}

test "whatever is done, nothing is left living without soil" (changes: List<Change>) {
  var world = World {}
  for change in changes {
    tend(edit world, change) catch _ { continue }
    expect world.soil > 0 or (not world.has_plants() and world.animals.is_empty())
  }
}
