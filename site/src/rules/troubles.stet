// What's going wrong in a jar. verdict.stet has the words for it.
import ./climate { Climate }
import ./jar { Jar }
import ./kind { Kind }
import ./layout { lean, spots }
import ./plants { Plant, harmful_mold, scorching }
import ./species { Species }
import ./weather { hours_a_day }
import ./world { World, has_ferns, has_moss }

// A trouble is the whole jar's, and a save's diary can hold any of them. The most urgent come
// first.
pub type Trouble =
  | no_plants
  | no_animals
  | stale_air
  | overheated
  | parched
  | waterlogged
  | gloomy
  | overgrazed
  | moldy
  | lopsided

pub fn troubles_of(jar: Jar) -> List<Trouble> {
  Trouble.all.filter(trouble => trouble.afflicts(jar))
}

// The warning comes a little before the snails start to suffocate.
const stale_oxygen = Species.snail.habits.least_oxygen + 2000

pub fn Trouble.afflicts(self, jar: Jar) -> Bool {
  world = jar.world
  match self {
    :no_plants => not world.has_plants()
    :no_animals => world.animals.is_empty()
    :stale_air => world.air.oxygen < stale_oxygen
    :overheated => todays_peak(jar, climate => climate.air_warmth()) > scorching
    :parched => world.mean_moisture() < Plant.moss.driest
    :waterlogged => world.mean_moisture() > Plant.fern.wettest
    :gloomy => todays_peak(jar, climate => climate.light_at(0)) < Plant.moss.enough_light * 2 / 3
    :overgrazed => world.population(:snail) >= 9
    :moldy => world.patches.count(patch => patch.mold > harmful_mold) >= 3
    :lopsided => is_lopsided(world)
  }
}

fn todays_peak(jar: Jar, measure: fn(Climate) -> Int) -> Int {
  midnight = jar.day() * hours_a_day
  var peak = 0
  for hour in midnight..midnight + hours_a_day {
    peak = max(peak, measure(Climate(jar.setting, hour, jar.seed)))
  }

  peak
}

// Whether some side is nearly too dry for moss, and far drier than the jar as a whole.
fn is_lopsided(world: World) -> Bool {
  too_dry = min(Plant.moss.driest + 5, world.mean_moisture() - 10)
  [0, 60, 120, 180, 240, 300].any(bearing => {
    side = spots.filter(spot => lean(spot, bearing) > 60)
    side.sum(spot => world.moisture_at(spot)) / side.size < too_dry
  })
}

// Each kind of animal whose members all stand on ground that makes them thirsty.
pub fn thirsty_kinds(world: World) -> List<Kind> {
  claim result.is_empty() == not any species: Species { are_all_too_dry(species, world) }

  Species.all.filter(species => is_stranded(species, world)).map(species => species.kind())
}

fn is_stranded(species: Species, world: World) -> Bool {
  claim result == are_all_too_dry(species, world)

  herd = world.animals.filter(animal => animal.species == species)
  not herd.is_empty() and herd.all(animal => world.moisture_at(animal.spot) < species.habits.driest)
}

// Each kind of plant whose members all stand in mold that harms them.
pub fn moldy_kinds(world: World) -> List<Kind> {
  claim result.is_empty() == not any plant: Plant { are_all_moldy(plant, world) }

  Plant.all.filter(plant => is_overrun(plant, world)).map(plant => plant.kind())
}

fn is_overrun(plant: Plant, world: World) -> Bool {
  claim result == are_all_moldy(plant, world)

  homes =
    world.patches.filter(patch => if plant == :moss { patch.moss > 0 } else { patch.fern > 0 })
  not homes.is_empty() and homes.all(patch => patch.mold > harmful_mold)
}

// These two go by the ground's own stocks, and on purpose share no function with those above.
pub spec fn are_all_too_dry(species: Species, world: World) -> Bool {
  any animal in world.animals { animal.species == species } and every animal in world.animals {
    if animal.species == species {
      100 * world.patches[animal.spot].water / (400 + 300 * world.soil) < species.habits.driest
    }
  }
}

pub spec fn are_all_moldy(plant: Plant, world: World) -> Bool {
  match plant {
    :moss => has_moss(world) and every it in world.patches { it.moss == 0 or it.mold > 60 }
    :fern => has_ferns(world) and every it in world.patches { it.fern == 0 or it.mold > 60 }
  }
}
