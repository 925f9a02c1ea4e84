// Everything that's inside the jar, and where its water and carbon are.
import ./layout { Spot, neighbors, pane_count, patch_count }
import ./species { Species }
import ./units { Units, transfer }

pub const most_scoops = 4

pub type Scoops = Int where 0 <= it <= most_scoops

// A unit of carbon dioxide holds one unit of carbon and one of oxygen.
pub data Air { vapor: Units, carbon_dioxide: Units, oxygen: Units }

pub const room_air = Air { vapor: 300, carbon_dioxide: 3000, oxygen: 17_000 }

// All but `water` are units of carbon. `litter` is fallen leaves, and `humus` is the soil's own.
pub data Patch {
  water: Units = 0,
  humus: Units = 0,
  litter: Units = 0,
  mold: Units = 0,
  moss: Units = 0,
  fern: Units = 0,
}

// `body` is the animal's carbon, which it lives on between meals. `age` and `thirst` are in hours.
pub data Animal {
  id: Int,
  species: Species,
  spot: Spot,
  body: Units,
  age: Int = 0,
  thirst: Int = 0,
}

// `beads` is the water on each pane, and `reservoir` is what has drained into the gravel.
pub data World {
  gravel: Scoops = 0,
  soil: Scoops = 0,
  air: Air = room_air,
  beads: [Units; pane_count] = [0; pane_count],
  reservoir: Units = 0,
  patches: [Patch; patch_count] = [Patch {}; patch_count],
  animals: List<Animal> = [],
  next_id: Int = 0,
}

pub fn Patch.carbon(self) -> Int { @humus + @litter + @mold + @moss + @fern }

pub fn World.water(self) -> Int {
  @air.vapor
    + @beads.sum(units => Int(units))
    + @reservoir
    + @patches.sum(patch => Int(patch.water))
}

pub spec fn World.exact_carbon(self) -> Int {
  @air.carbon_dioxide
    + @patches.sum(patch => patch.carbon())
    + @animals.sum(animal => Int(animal.body))
}

// Claims use `exact_carbon`, since this could overflow if there were billions of animals.
pub fn World.carbon(self) -> Int {
  claim result == @exact_carbon()

  @air.carbon_dioxide
    + @patches.sum(patch => patch.carbon())
    + @animals.sum(animal => Int(animal.body))
}

// This counts the oxygen that's bound in carbon dioxide too.
pub fn Air.all_oxygen(self) -> Int { @oxygen + @carbon_dioxide }

// Whether nothing has been gained or lost. Every natural process claims this.
pub spec fn same_matter(before: World, after: World) -> Bool {
  after.water() == before.water()
    and after.exact_carbon() == before.exact_carbon()
    and after.air.all_oxygen() == before.air.all_oxygen()
    and (after.gravel, after.soil) == (before.gravel, before.soil)
}

// Whether the animals are in order of id, so that no two share one, nor will one that's yet to be
// born. The claims that follow an animal through an hour rely on this to tell it from the rest.
pub spec fn has_distinct_ids(world: World) -> Bool {
  every i, animal in world.animals {
    animal.id < world.next_id and every earlier in 0..i { world.animals[earlier].id < animal.id }
  }
}

pub spec fn is_uncrowded(world: World) -> Bool {
  world.population(:springtail) <= 120 and world.population(:snail) <= 14
}

pub spec fn has_moss(world: World) -> Bool {
  any patch in world.patches { patch.moss > 0 }
}

pub spec fn has_ferns(world: World) -> Bool {
  any patch in world.patches { patch.fern > 0 }
}

pub spec fn has_all_four_kinds(world: World) -> Bool {
  has_moss(world)
    and has_ferns(world)
    and any animal in world.animals { animal.species == :springtail }
    and any animal in world.animals { animal.species == :snail }
}

pub spec fn same_plants(before: World, after: World) -> Bool {
  every spot, patch in after.patches {
    patch.moss == before.patches[spot].moss and patch.fern == before.patches[spot].fern
  }
}

pub spec fn same_animals(before: World, after: World) -> Bool {
  identical(after.animals, before.animals) and after.next_id == before.next_id
}

// Whether `animal` is the one that was `earlier` in `before`, or was born since to one of its kind.
pub spec fn comes_from(earlier: Animal, before: World, animal: Animal) -> Bool {
  animal.species == earlier.species and (animal.id == earlier.id or animal.id >= before.next_id)
}

// Photosynthesis takes carbon from the air, and leaves oxygen.
pub fn Air.feed(edit self, edit plant: Units, wanted: Int) {
  @oxygen += transfer(edit @carbon_dioxide, edit plant, wanted)
}

// Breathing and rotting use up oxygen, and return carbon to the air.
pub fn Air.burn(edit self, edit fuel: Units, wanted: Int) {
  @oxygen -= transfer(edit fuel, edit @carbon_dioxide, min(wanted, @oxygen))
}

// How much water a patch of soil this deep holds before it starts to drain.
pub fn capacity(soil: Scoops) -> Int { 400 + 300 * soil }

// This is a percentage of what the soil can hold, so a patch that's over 100 is waterlogged.
pub fn Patch.moisture(self, soil: Scoops) -> Int { @water * 100 / capacity(soil) }

pub fn World.moisture_at(self, spot: Spot) -> Int { @patches[spot].moisture(@soil) }

pub fn World.reservoir_capacity(self) -> Int { 6000 * @gravel }

pub fn World.ferns_beside(self, spot: Spot) -> Int {
  neighbors(spot).count(other => @patches[other].fern > 0)
}

pub fn World.population(self, species: Species) -> Int {
  @animals.count(animal => animal.species == species)
}

pub fn World.has_snail_at(self, spot: Spot) -> Bool {
  @animals.any(animal => animal.species == :snail and animal.spot == spot)
}

pub fn World.welcome(edit self, species: Species, spot: Spot, body: Units) {
  @animals.push(Animal { id: @next_id, species, spot, body })
  @next_id += 1
}

pub fn World.has_plants(self) -> Bool { @patches.any(patch => patch.moss > 0 or patch.fern > 0) }

pub fn World.mean_moisture(self) -> Int {
  @patches.sum(patch => patch.moisture(@soil)) / patch_count
}
