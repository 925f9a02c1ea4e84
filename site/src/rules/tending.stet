// What a person can put into the jar or take out of it.
import ./census { Census }
import ./kind { Kind }
import ./layout { Spot, lean, ring_count, ring_of, spots }
import ./promises { is_made, is_possible }
import ./refusal { Refusal }
import ./species { Species }
import ./world { Patch, World, has_distinct_ids, is_uncrowded, most_scoops }

// `name` is one helping, as in "Add fern" or "Add springtails". Only living things have a `kind`.
pub table Item | label: Str             | kind: Kind? {
  gravel       | "Gravel"               | none
  soil         | "Soil"                 | none
  water        | "Water"                | none
  moss         | Kind.moss.label        | :moss
  fern         | Kind.ferns.label       | :ferns
  springtails  | Kind.springtails.label | :springtails
  snail        | Kind.snails.label      | :snails
}

// How much of it the jar has, as the workbench and the logbook give it.
pub fn Item.amount_in(self, world: World) -> Text {
  if @kind is some(kind) { return "{Census(world).count(kind)}" }
  match self {
    :gravel => "{world.gravel}"
    :soil => "{world.soil}"
    else => "{world.mean_moisture()}%"
  }
}

// A living thing goes to or comes from the spot that's given, or else a suitable one. Gravel, soil
// and water are spread evenly.
pub type Change = add(Item, Spot?) | remove(Item, Spot?)

// These two are for each patch.
const humus_in_a_scoop = 190
const water_in_a_spoon = 60

const flooded = 140
const moss_cushion = 240
const young_fern = 1000
const springtails_in_a_pinch = 6

pub fn tend(edit world: World, change: Change) {
  claim succeeds == is_possible(change, old world)
  claim if succeeds { is_made(change, old world, world) }
  claim if has_distinct_ids(old world) { has_distinct_ids(world) }
  claim if is_uncrowded(old world) { is_uncrowded(world) }

  match change {
    :add(:gravel, _) => add_gravel(edit world)
    :add(:soil, _) => add_soil(edit world)
    :add(_, _) if world.soil == 0 => fail Refusal.no_soil
    :add(:water, _) => pour(edit world)
    :add(:moss, spot) => plant_moss(edit world, spot else spot_for_moss(world))
    :add(:fern, spot) => plant_fern(edit world, spot else spot_for_fern(world))
    :add(:springtails, spot) => release(edit world, :springtail, springtails_in_a_pinch, spot)
    :add(:snail, spot) => release(edit world, :snail, 1, spot)
    :remove(:gravel, _) => remove_gravel(edit world)
    :remove(:soil, _) => remove_soil(edit world)
    :remove(:water, _) => blot(edit world)
    :remove(:moss, spot) => world.patches[planted(world, spot, patch => patch.moss > 0)].moss = 0
    :remove(:fern, spot) => world.patches[planted(world, spot, patch => patch.fern > 0)].fern = 0
    :remove(:springtails, spot) => capture(edit world, :springtail, springtails_in_a_pinch, spot)
    :remove(:snail, spot) => capture(edit world, :snail, 1, spot)
  }
}

fn add_gravel(edit world: World) {
  if world.gravel == most_scoops { fail Refusal.no_room }
  world.gravel += 1
}

fn remove_gravel(edit world: World) {
  if world.gravel == 0 { fail Refusal.none_left }
  world.gravel -= 1
  world.reservoir = min(world.reservoir, world.reservoir_capacity())
}

fn add_soil(edit world: World) {
  if world.soil == most_scoops { fail Refusal.no_room }
  world.soil += 1
  for edit patch in world.patches { patch.humus += humus_in_a_scoop }
}

// A scoop takes its share of the humus. The water stays until the last one goes, so that taking a
// scoop out undoes putting it in.
fn remove_soil(edit world: World) {
  scoops = world.soil
  if scoops == 0 { fail Refusal.none_left }
  if scoops == 1 {
    if world.has_plants() or not world.animals.is_empty() { fail Refusal.soil_in_use }
    world.patches.fill(Patch {})
  }

  world.soil -= 1
  for edit patch in world.patches { patch.humus -= patch.humus / scoops }
}

fn pour(edit world: World) {
  if world.mean_moisture() >= flooded { fail Refusal.no_room }
  for edit patch in world.patches { patch.water += water_in_a_spoon }
}

fn blot(edit world: World) {
  if world.patches.all(patch => patch.water == 0) { fail Refusal.none_left }
  for edit patch in world.patches { patch.water -= min(patch.water, water_in_a_spoon) }
}

fn plant_moss(edit world: World, spot: Spot) {
  if world.patches[spot].moss > 0 { fail Refusal.already_growing }
  world.patches[spot].moss = moss_cushion
}

fn plant_fern(edit world: World, spot: Spot) {
  if world.patches[spot].fern > 0 { fail Refusal.already_growing }
  world.patches[spot].fern = young_fern
}

// Every spot, in an order that jumps about the jar.
const scattered: List<Spot> = spots.map(spot => (spot * 23 + 18) % spots.size)

fn spot_for_moss(world: World) -> Spot {
  bare = scattered.filter(spot => world.patches[spot].moss == 0)
  bare.min_by(spot => world.patches[spot].fern) else fail Refusal.no_room
}

// A fern looks best clear of the glass and of other ferns.
fn spot_for_fern(world: World) -> Spot {
  clear = scattered.filter(spot => world.patches[spot].fern == 0 and world.ferns_beside(spot) == 0)
  clear.min_by(spot => ring_of(spot) == ring_count) else fail Refusal.no_room
}

// Animals go where they can be seen.
fn spot_for_animal(world: World) -> Spot {
  in_front = scattered.filter(spot => lean(spot, 180) > 40)
  in_front[world.next_id % in_front.size]
}

fn planted(world: World, chosen: Spot?, is_planted: fn(Patch) -> Bool) -> Spot {
  scattered.last_where(spot => spot == (chosen else spot) and is_planted(world.patches[spot]))
    else fail Refusal.none_left
}

fn release(edit world: World, species: Species, count: Int, chosen: Spot?) {
  room = species.habits.most - world.population(species)
  if room <= 0 { fail Refusal.no_room }
  spot = chosen else spot_for_animal(world)
  for _ in 0..min(count, room) { world.welcome(species, spot, species.habits.grown) }
}

fn capture(edit world: World, species: Species, count: Int, chosen: Spot?) {
  found = world.animals.filter(
    animal => animal.species == species and animal.spot == (chosen else animal.spot)
  )
  if found.is_empty() { fail Refusal.none_left }
  caught = found[max(0, found.size - count)..]
  world.animals.retain(animal => not caught.has(animal))
}
