// What each addition or removal promises, for the claims on tending. The amounts are written out
// again on purpose, so that a slip in tending.stet can't change these too.
import ./layout { Spot, patch_count }
import ./species { Species }
import ./tending { Change }
import ./world { Animal, Patch, World }

// Whether a change has to be accepted. Any other has to be refused.
pub spec fn is_possible(change: Change, world: World) -> Bool {
  patches = world.patches
  match change {
    :add(:gravel, _) => world.gravel < 4
    :add(:soil, _) => world.soil < 4
    :add(_, _) if world.soil == 0 => false
    :add(:water, _) => world.mean_moisture() < 140
    :add(:moss, chosen) => any spot in 0..patch_count {
      allows(chosen, spot) and patches[spot].moss == 0
    }
    :add(:fern, some(spot)) => patches[spot].fern == 0
    :add(:fern, none) => any spot in 0..patch_count {
      patches[spot].fern == 0 and world.ferns_beside(spot) == 0
    }
    :add(:springtails, _) => world.population(:springtail) < 120
    :add(:snail, _) => world.population(:snail) < 14
    :remove(:gravel, _) => world.gravel > 0
    :remove(:soil, _) => world.soil > 1 or (world.soil == 1 and is_lifeless(world))
    :remove(:water, _) => any patch in patches { patch.water > 0 }
    :remove(:moss, chosen) => any spot in 0..patch_count {
      allows(chosen, spot) and patches[spot].moss > 0
    }
    :remove(:fern, chosen) => any spot in 0..patch_count {
      allows(chosen, spot) and patches[spot].fern > 0
    }
    :remove(:springtails, chosen) => any animal in world.animals {
      is_meant(animal, :springtail, chosen)
    }
    :remove(:snail, chosen) => any animal in world.animals { is_meant(animal, :snail, chosen) }
  }
}

spec fn allows(chosen: Spot?, spot: Spot) -> Bool { chosen is none or chosen == spot }

spec fn is_meant(animal: Animal, species: Species, chosen: Spot?) -> Bool {
  animal.species == species and allows(chosen, animal.spot)
}

spec fn is_lifeless(world: World) -> Bool {
  world.animals.is_empty() and every patch in world.patches { patch.moss == 0 and patch.fern == 0 }
}

// Whether a change has been made, and nothing else has been touched. The air isn't compared, since
// the lid has to come off.
pub spec fn is_made(change: Change, before: World, after: World) -> Bool {
  rest = World { ..before, air: after.air }
  only_ground = identical(after, World { ..rest, patches: after.patches })
  only_soil = identical(after, World { ..rest, soil: after.soil, patches: after.patches })
  only_gravel = identical(after, World { ..rest, gravel: after.gravel, reservoir: after.reservoir })
  only_animals = identical(after, World { ..rest, animals: after.animals, next_id: after.next_id })
  match change {
    :add(:gravel, _) =>
      only_gravel and after.gravel == before.gravel + 1 and after.reservoir == before.reservoir
    :remove(:gravel, _) => only_gravel
      and after.gravel == before.gravel - 1
      and after.reservoir == min(before.reservoir, 6000 * after.gravel)
    :add(:soil, _) =>
      only_soil and after.soil == before.soil + 1 and is_made_everywhere(change, before, after)
    :remove(:soil, _) =>
      only_soil and after.soil == before.soil - 1 and is_made_everywhere(change, before, after)
    :add(:water, _) | :remove(:water, _) =>
      only_ground and is_made_everywhere(change, before, after)
    :add(:moss | :fern, chosen) | :remove(:moss | :fern, chosen) => only_ground
      and any spot in 0..patch_count {
        allows(chosen, spot) and is_made_at(spot, change, before, after)
      }
    :add(:springtails, chosen) => only_animals
      and are_released(
        :springtail,
        min(6, 120 - before.population(:springtail)),
        chosen,
        before,
        after,
      )
    :add(:snail, chosen) => only_animals and are_released(:snail, 1, chosen, before, after)
    :remove(:springtails, chosen) =>
      only_animals and are_captured(:springtail, chosen, before, after)
    :remove(:snail, chosen) => only_animals and are_captured(:snail, chosen, before, after)
  }
}

spec fn is_made_everywhere(change: Change, before: World, after: World) -> Bool {
  every spot, patch in before.patches { becomes(change, before.soil, patch, after.patches[spot]) }
}

spec fn is_made_at(spot: Spot, change: Change, before: World, after: World) -> Bool {
  becomes(change, before.soil, before.patches[spot], after.patches[spot])
    and every other, patch in before.patches { other == spot or after.patches[other] == patch }
}

// What a change does to a patch that it reaches.
spec fn becomes(change: Change, scoops: Int, was: Patch, now: Patch) -> Bool {
  only_humus = now == Patch { ..was, humus: now.humus }
  only_water = now == Patch { ..was, water: now.water }
  match change {
    :add(:soil, _) => only_humus and now.humus == was.humus + 190
    :remove(:soil, _) if scoops > 1 => only_humus and now.humus == was.humus - was.humus / scoops
    :remove(:soil, _) => now == Patch {}
    :add(:water, _) => only_water and now.water == was.water + 60
    :remove(:water, _) => only_water and now.water == max(0, was.water - 60)
    :add(:moss, _) => was.moss == 0 and now == Patch { ..was, moss: 240 }
    :remove(:moss, _) => was.moss > 0 and now == Patch { ..was, moss: 0 }
    :add(:fern, _) => was.fern == 0 and now == Patch { ..was, fern: 1000 }
    :remove(:fern, _) => was.fern > 0 and now == Patch { ..was, fern: 0 }
    else => now == was
  }
}

spec fn are_released(
  species: Species,
  count: Int,
  chosen: Spot?,
  before: World,
  after: World,
) -> Bool {
  after.animals.size == before.animals.size + count and every i, animal in after.animals {
    if i < before.animals.size {
      animal == before.animals[i]
    } else {
      is_meant(animal, species, chosen)
    }
  }
}

// This doesn't say how many are taken, beyond the first.
spec fn are_captured(species: Species, chosen: Spot?, before: World, after: World) -> Bool {
  after.animals.size < before.animals.size
    and every animal in after.animals { before.animals.has(animal) }
    and every animal in before.animals {
      after.animals.has(animal) or is_meant(animal, species, chosen)
    }
}
