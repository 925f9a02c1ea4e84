// Where each animal is drawn. The rules only say which patch it's on, so this walks it there, and
// lets it potter about.
import ../rules/species { Species }
import ../rules/world { Animal }
import ./brush { Scatter }
import ./flora { somewhere_in }
import ./space { Point }

// `place` and `heading` are on the floor plan. `size` is 1 for a grown animal.
pub data Critter { species: Species, place: Point, heading: Point, size: F64, is_moving: Bool }

pub type Critters { pub readonly by_id: Map<Int, Critter> }

pub fn Critters.new(animals: [Animal]) -> Critters {
  var critters = Critters { by_id: Map() }
  critters.follow(animals, 0.0, 0.0)
  critters
}

// `clock` is the picture's time, and `seconds` is how much of it this frame took.
pub fn Critters.follow(edit self, animals: [Animal], clock: F64, seconds: F64) {
  @by_id = Map.of(animals, animal => (animal.id, @walked(animal, clock, seconds)))
}

fn Critters.walked(self, animal: Animal, clock: F64, seconds: F64) -> Critter {
  goal = goal_of(animal, clock)
  before = @by_id.get(animal.id)
  place = before?.place else goal
  distance = (goal - place).length()
  is_moving = distance > 0.5
  resting_heading = before?.heading else Point { x: 1.0, y: 0.0 }
  heading = if is_moving { (goal - place) / distance } else { resting_heading }

  // One that has fallen behind hurries, so that it's never far from its true patch.
  speed = max(if animal.species == :snail { 7.0 } else { 45.0 }, distance - 50.0)
  Critter {
    species: animal.species,
    place: if is_moving { place + heading * min(distance, speed * seconds) } else { place },
    heading,
    size: (F64(animal.body) / F64(animal.species.habits.grown)).sqrt(),
    is_moving,
  }
}

fn goal_of(animal: Animal, clock: F64) -> Point {
  rest = if animal.species == :snail { 9.0 } else { 2.7 }
  strolls = (clock / rest + F64(animal.id) * 0.37).to_int_clamped(0, 1 << 30)
  var scatter = Scatter("stroll", number: animal.id * 1009 + strolls)
  somewhere_in(animal.spot, edit scatter)
}
