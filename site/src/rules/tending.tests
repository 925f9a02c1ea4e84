import ./recipes { Recipe }

fn after(changes: [Change], from: Recipe = :empty) -> World {
  var world = from.world()
  for change in changes { tend(edit world, change) }
  world
}

const soil = Change.add(:soil, none)

expect after([:add(:moss, none)]) fails Refusal.no_soil
expect after([:add(:water, none)]) fails Refusal.no_soil
expect after([soil, soil, soil, soil, soil]) fails Refusal.no_room
expect after([soil, :add(:fern, 5), :add(:fern, 5)]) fails Refusal.already_growing
expect after([soil, :add(:snail, 5), :remove(:soil, none)]) fails Refusal.soil_in_use
expect after([soil, :add(:snail, 5), :remove(:snail, 6)]) fails Refusal.none_left

test "there's nothing to take from an empty jar" (item: Item) {
  expect after([:remove(item, none)]) fails Refusal.none_left
}

test "living things go where they're put" {
  world = after([soil, :add(:moss, 3), :add(:fern, 4), :add(:springtails, 5), :add(:snail, 6)])
  expect (world.patches[3].moss, world.patches[4].fern) == (240, 1000)
  expect world.animals.map(animal => animal.spot) == [5, 5, 5, 5, 5, 5, 6]
}

test "taking out what was just put in restores the totals" (item: Item) {
  before = Recipe.woodland.world()
  world = after([:add(item, none), :remove(item, none)], from: :woodland)
  expect (world.water(), world.carbon()) == (before.water(), before.carbon())
}

test "the woodland holds what its recipe says" {
  world = Recipe.woodland.world()
  expect world.water() == 300 + 11 * 60 * 61
  expect world.carbon() == 3000 + 2 * 190 * 61 + 24 * 240 + 3 * 1000 + 18 * 20 + 2 * 260
}

test "whatever is done, nothing is left living without soil" (changes: List<Change>) {
  var world = World {}
  for change in changes {
    tend(edit world, change) catch _ { continue }
    expect world.soil > 0 or (not world.has_plants() and world.animals.is_empty())
  }
}
