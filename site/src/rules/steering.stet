// Where animals go. Each one senses only the patch that it's on and those that touch it, and steps
// to whichever best meets its most pressing need.
import ./dice { Dice, certain }
import ./layout { Spot, is_within_a_step, neighbors }
import ./species { Species }
import ./world { Animal, Patch, World, same_matter }

// An animal that's content still keeps to ground that's damp enough for it.
pub type Need = moisture | food | nothing

// After this many hours on dry ground, thirst comes before hunger.
const pressing_thirst = 6

// A thirsty animal looks for this much more moisture than it can just bear.
const good_drink = 10

pub fn need_of(animal: Animal) -> Need {
  if animal.thirst >= pressing_thirst { return :moisture }
  if animal.body < animal.species.habits.grown { :food } else { :nothing }
}

pub fn food_in(patch: Patch, species: Species) -> Int {
  match species {
    :springtail => patch.mold + patch.litter
    :snail => patch.litter + patch.moss + patch.fern
  }
}

fn appeal(animal: Animal, world: World, spot: Spot) -> Int {
  habits = animal.species.habits
  match need_of(animal) {
    :moisture => min(world.moisture_at(spot), habits.driest + good_drink)
    :food => min(food_in(world.patches[spot], animal.species), habits.plenty)
    :nothing => min(world.moisture_at(spot), habits.driest)
  }
}

// The next three say what an animal wants from the ground's own stocks. They share no function
// with `appeal` on purpose, so that a slip there can't change the claims too.
spec fn dampness(world: World, spot: Spot) -> Int {
  100 * world.patches[spot].water / (400 + 300 * world.soil)
}

spec fn fare(animal: Animal, world: World, spot: Spot) -> Int {
  patch = world.patches[spot]
  patch.litter + if animal.species == :snail { patch.moss + patch.fern } else { patch.mold }
}

// Whether `spot` has enough of what the animal needs most, or at least as much as `other`.
spec fn suits_as_well(animal: Animal, world: World, spot: Spot, other: Spot) -> Bool {
  habits = animal.species.habits
  (damp, food) = (dampness(world, spot), fare(animal, world, spot))
  if animal.thirst >= 6 {
    damp >= habits.driest + 10 or damp >= dampness(world, other)
  } else if animal.body < habits.grown {
    food >= habits.plenty or food >= fare(animal, world, other)
  } else {
    damp >= habits.driest or damp >= dampness(world, other)
  }
}

// Whether `spot` is within a step, and nowhere within a step would be better.
spec fn is_best_step(animal: Animal, world: World, spot: Spot) -> Bool {
  is_within_a_step(animal.spot, spot)
    and suits_as_well(animal, world, spot, animal.spot)
    and every other in neighbors(animal.spot) { suits_as_well(animal, world, spot, other) }
}

fn next_spot(animal: Animal, world: World, whim: Size) -> Spot {
  claim is_best_step(animal, world, result)

  nearby = neighbors(animal.spot)
  choice = choose(appeal(animal, world, animal.spot), sense(animal, world), whim)
  if choice is some(index) { nearby[index] } else { animal.spot }
}

fn sense(animal: Animal, world: World) -> List<Int> {
  neighbors(animal.spot).map(spot => appeal(animal, world, spot))
}

// The position of the most appealing neighbor, or none to stay put. `whim` is the one that wins a
// tie, so an animal with all that it needs wanders.
fn choose(here: Int, around: [Int], whim: Size) -> Size? {
  claim if result is some(index) { index < around.size and around[index] >= here }
  claim every other in around {
    other <= if result is some(index) { around[index] } else { here }
  }

  best = around.max() else return none
  if best < here { return none }
  if around.get(whim) == best { return whim }
  if best == here { none } else { around.find(best) }
}

// Whether an animal walks at all is down to its species and the dice.
spec fn is_restless(species: Species, dice: Dice) -> Bool {
  dice.next_roll() % certain < species.habits.walking_odds
}

// The dice as they reach an animal, once those ahead of it have rolled.
spec fn dice_for(turn: Size, animals: [Animal], dice: Dice) -> Dice {
  require turn <= animals.size

  if turn == 0 { return dice }
  earlier = dice_for(turn - 1, animals, dice)
  if is_restless(animals[turn - 1].species, earlier) {
    earlier.rolled().rolled()
  } else {
    earlier.rolled()
  }
}

spec fn whim_of(animal: Animal, dice: Dice) -> Size {
  dice.rolled().next_roll() % (neighbors(animal.spot).size + 1)
}

spec fn destination(animal: Animal, world: World, dice: Dice) -> Spot {
  if is_restless(animal.species, dice) {
    next_spot(animal, world, whim_of(animal, dice))
  } else {
    animal.spot
  }
}

pub fn move_animals(edit world: World, edit dice: Dice) {
  claim same_matter(old world, world)
  claim world.animals.size == old world.animals.size
  claim every i, animal in old world.animals {
    world.animals[i].spot == animal.spot or is_best_step(animal, old world, world.animals[i].spot)
  }

  claim every i, animal in old world.animals {
    world.animals[i] == Animal {
      ..animal,
      spot: destination(animal, old world, dice_for(i, old world.animals, old dice)),
    }
  }

  claim identical(world, World { ..old world, animals: world.animals })

  for i in 0..world.animals.size {
    invariant dice == dice_for(i, old world.animals, old dice)

    invariant every done in 0..i {
      world.animals[done].spot == destination(
        old world.animals[done],
        old world,
        dice_for(done, old world.animals, old dice),
      )
    }

    animal = world.animals[i]
    if not dice.happens(animal.species.habits.walking_odds) { continue }
    whim = dice.below(neighbors(animal.spot).size + 1)
    world.animals[i].spot = next_spot(animal, world, whim)
  }
}

spec fn are_alike_around(here: Spot, one: World, other: World) -> Bool {
  one.soil == other.soil
    and one.patches[here] == other.patches[here]
    and every spot in neighbors(here) { one.patches[spot] == other.patches[spot] }
}

// However two jars differ elsewhere, an animal takes the same step if its surroundings are the
// same.
pub proof fn only_the_surroundings_matter(animal: Animal, one: World, other: World, whim: Size) {
  require are_alike_around(animal.spot, one, other)
  claim next_spot(animal, one, whim) == next_spot(animal, other, whim)

  prove identical(sense(animal, one), sense(animal, other))
}

// The same goes for a whole round of moves, and so for whether an animal moves at all. The others
// may be anywhere. Only their species matter, since they roll the same dice.
pub fn moves_alike(take one: World, take other: World, turn: Size, dice: Dice) -> Bool {
  proved require turn < one.animals.size and turn < other.animals.size
  proved require one.animals[turn] == other.animals[turn]
  proved require every i in 0..turn { one.animals[i].species == other.animals[i].species }
  proved require are_alike_around(one.animals[turn].spot, one, other)
  claim result

  spec animal = one.animals[turn]
  proof only_the_surroundings_matter(
    animal,
    one,
    other,
    whim_of(animal, dice_for(turn, one.animals, dice)),
  )

  var ones_dice = copy dice, others_dice = copy dice
  move_animals(edit one, edit ones_dice)
  move_animals(edit other, edit others_dice)
  one.animals[turn] == other.animals[turn]
}

// An animal that's dying for want of something never walks away from it.
pub proof fn no_step_makes_things_worse(animal: Animal, world: World, whim: Size) {
  spec habits = animal.species.habits
  spec here = animal.spot
  spec there = next_spot(animal, world, whim)
  spec food_here = food_in(world.patches[here], animal.species)
  claim if animal.thirst > habits.deadly_thirst / 2 and world.moisture_at(here) < habits.driest {
    world.moisture_at(there) >= world.moisture_at(here)
  }

  claim if animal.thirst == 0 and animal.body < 2 * habits.starved and food_here > 0 {
    food_in(world.patches[there], animal.species) > 0
  }
}

// Nor does it walk past what would save it.
pub proof fn help_within_a_step_is_found(animal: Animal, world: World, whim: Size, beside: Spot) {
  require neighbors(animal.spot).has(beside)

  spec habits = animal.species.habits
  spec there = next_spot(animal, world, whim)
  claim if animal.thirst > habits.deadly_thirst / 2 and dampness(world, beside) >= habits.driest {
    world.moisture_at(there) >= habits.driest and world.patches[there].water > 0
  }

  claim if animal.thirst == 0
      and animal.body < 2 * habits.starved
      and fare(animal, world, beside) > 0 {
    fare(animal, world, there) > 0
  }
}
