// Animals eat, breathe, breed and die. Springtails clear up mold and fallen leaves. Snails eat
// fallen leaves too, and turn to living plants when those run short.
import ./causes { Peril }
import ./dice { Dice, certain }
import ./species { Species }
import ./units { Units, transfer }
import ./world {
  Air, Animal, Patch, World, comes_from, has_distinct_ids, is_uncrowded, same_matter,
}

// Animals start to die above this warmth, in tenths of a degree.
pub const deadly_heat = 390

// The rest of a meal is left on the ground as soil.
const digested = certain / 2

// On damp ground, an animal makes up for this many dry hours in one.
const drinking_speed = 3

pub data Death { species: Species, peril: Peril }

// Who was born in an hour, and who died.
pub data Turnover { births: List<Species> = [], deaths: List<Death> = [] }

pub spec fn Turnover.gain(self, species: Species) -> Int {
  @births.count(born => born == species) - @deaths.count(death => death.species == species)
}

// Whether the births and deaths explain the whole change in each species' numbers.
pub spec fn accounts_for(turnover: Turnover, before: World, after: World) -> Bool {
  every species: Species {
    after.population(species) == before.population(species) + turnover.gain(species)
  }
}

// Whether each animal is where it was, or if it's newborn, where one of its kind was.
spec fn nobody_moved(before: World, after: World) -> Bool {
  every animal in after.animals {
    any earlier in before.animals {
      comes_from(earlier, before, animal) and animal.spot == earlier.spot
    }
  }
}

spec fn no_plant_grew(before: World, after: World) -> Bool {
  every spot, patch in after.patches {
    patch.moss <= before.patches[spot].moss and patch.fern <= before.patches[spot].fern
  }
}

pub fn live_animals(edit world: World, warmth: Int, edit dice: Dice) -> ignorable Turnover {
  claim same_matter(old world, world)
  claim accounts_for(result, old world, world)
  claim nobody_moved(old world, world)
  claim no_plant_grew(old world, world)
  claim if has_distinct_ids(old world) { has_distinct_ids(world) }
  claim if is_uncrowded(old world) { is_uncrowded(world) }

  var births = List<Species>()
  for i in 0..world.animals.size {
    invariant nobody_moved(old world, world) and world.next_id >= old world.next_id

    spot = world.animals[i].spot
    moisture = world.moisture_at(spot)
    live_an_hour(
      edit world.animals[i],
      edit world.patches[spot],
      edit world.air,
      moisture,
      edit dice,
    )
    if breed(edit world, i, edit dice) { births.push(world.animals[i].species) }
  }

  Turnover { births, deaths: bury_the_dead(edit world, warmth, edit dice) }
}

fn live_an_hour(
  edit animal: Animal,
  edit patch: Patch,
  edit air: Air,
  moisture: Int,
  edit dice: Dice,
) {
  claim animal.body + patch.carbon() + air.carbon_dioxide
    == old (animal.body + patch.carbon() + air.carbon_dioxide)
  claim patch.water == old patch.water and air.vapor == old air.vapor
  claim air.all_oxygen() == old air.all_oxygen()

  habits = animal.species.habits
  animal.age += 1
  animal.thirst = if moisture < habits.driest {
    animal.thirst + 1
  } else {
    max(0, animal.thirst - drinking_speed)
  }

  if animal.body <= habits.grown { eat(edit animal, edit patch, edit dice) }
  air.burn(edit animal.body, dice.share(animal.body, habits.breathing_rate))
}

fn eat(edit animal: Animal, edit patch: Patch, edit dice: Dice) {
  claim animal.body + patch.carbon() == old (animal.body + patch.carbon())
  claim patch.water == old patch.water

  match animal.species {
    :springtail if patch.mold * 3 > patch.litter =>
      nibble(edit animal, edit patch.mold, edit patch.humus, edit dice)
    :snail if patch.moss > patch.litter * 4 =>
      nibble(edit animal, edit patch.moss, edit patch.humus, edit dice)
    :snail if patch.fern > patch.litter * 4 =>
      nibble(edit animal, edit patch.fern, edit patch.humus, edit dice)
    else => nibble(edit animal, edit patch.litter, edit patch.humus, edit dice)
  }
}

// Scarce food is harder to find, so it makes for a smaller meal.
fn nibble(edit animal: Animal, edit food: Units, edit humus: Units, edit dice: Dice) {
  claim animal.body + food + humus == old (animal.body + food + humus)

  habits = animal.species.habits
  meal = min(food, dice.share(habits.bite, min(food, habits.plenty) * certain / habits.plenty))
  kept = transfer(edit food, edit animal.body, dice.share(meal, digested))
  transfer(edit food, edit humus, meal - kept)
}

// Returns whether one was born. A newborn's body comes out of its parent's.
fn breed(edit world: World, parent: Size, edit dice: Dice) -> Bool {
  claim same_matter(old world, world)
  claim if has_distinct_ids(old world) { has_distinct_ids(world) }
  claim if is_uncrowded(old world) { is_uncrowded(world) }

  Animal { species, spot, body, thirst, .. } = world.animals[parent]
  habits = species.habits
  if body < habits.grown or thirst > 0 or not dice.happens(habits.breeding_odds) { return false }
  if world.population(species) >= habits.most { return false }
  world.animals[parent].body -= habits.newborn
  world.welcome(species, spot, habits.newborn)
  true
}

// A body joins the fallen leaves.
fn bury_the_dead(edit world: World, warmth: Int, edit dice: Dice) -> List<Death> {
  claim same_matter(old world, world)
  claim if has_distinct_ids(old world) { has_distinct_ids(world) }
  claim if is_uncrowded(old world) { is_uncrowded(world) }

  var deaths = List<Death>()
  for i in reverse 0..world.animals.size {
    // An animal that's in no peril takes its roll too, since that moves the dice on for the rest.
    threat = peril_of(world.animals[i], world.air, warmth)
    if dice.happens(dying_odds(world.animals[i].species, threat)) and threat is some(peril) {
      dead = world.animals.remove(i)
      world.patches[dead.spot].litter += dead.body
      deaths.push(Death { species: dead.species, peril })
    }
  }

  deaths
}

fn peril_of(animal: Animal, air: Air, warmth: Int) -> Peril? {
  habits = animal.species.habits
  if animal.body <= habits.starved { return :hunger }
  if animal.thirst >= habits.deadly_thirst { return :thirst }
  if warmth > deadly_heat { return :heat }
  if air.oxygen < habits.least_oxygen { return :stale_air }
  if animal.age > habits.lifespan { :old_age } else { none }
}

fn dying_odds(species: Species, threat: Peril?) -> Int {
  peril = threat else return 0
  match peril {
    :hunger | :thirst => certain
    :heat => certain / 40
    :stale_air => certain / 100
    :old_age => 4 * certain / species.habits.lifespan
  }
}
