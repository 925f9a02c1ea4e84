// What's going wrong in a jar, and what its keeper could do about it.
import ./climate { Climate, Shade }
import ./jar { Jar }
import ./layout { lean, spots }
import ./plants { Plant, harmful_mold, scorching }
import ./species { Species }
import ./weather { hours_a_day }
import ./words { listed }
import ./world { World, has_ferns, has_moss }

// The most urgent come first.
pub table Trouble | title: Str                   | advice: Str {
  no_plants       | "There are no plants"        | "A world needs moss or ferns to make its oxygen."
  no_animals      | "There are no animals"       | "A world needs animals to clear up its fallen leaves."
  stale_air       | "The air is going stale"     | "Plants need more light to keep up with the breathing."
  overheated      | "The sun is scorching"       | "Thicker shade would cool the jar."
  parched         | "The soil is too dry"        | "Only more water will mend that."
  waterlogged     | "The soil is waterlogged"    | "Ferns drown unless there's gravel to drain into."
  gloomy          | "It's too dark"              | "The plants want less shade, or a brighter sill."
  overgrazed      | "The snails are taking over" | "They're eating the plants that make their air."
  moldy           | "Mold is spreading"          | "Springtails eat it, and it fades on the dry side."
  lopsided        | "One side is drying out"     | "Turn the jar, so that the drips fall there."
}

pub fn troubles_of(jar: Jar) -> List<Trouble> {
  Trouble.all.filter(trouble => trouble.afflicts(jar))
}

pub data Warning { title: Text?, advice: Text }

// These two go by the ground's own stocks, and on purpose share no function with the warnings.
spec fn are_all_too_dry(species: Species, world: World) -> Bool {
  any animal in world.animals { animal.species == species } and every animal in world.animals {
    if animal.species == species {
      100 * world.patches[animal.spot].water / (400 + 300 * world.soil) < species.habits.driest
    }
  }
}

spec fn are_all_moldy(plant: Plant, world: World) -> Bool {
  match plant {
    :moss => has_moss(world) and every it in world.patches { it.moss == 0 or it.mold > 60 }
    :fern => has_ferns(world) and every it in world.patches { it.fern == 0 or it.mold > 60 }
  }
}

// What the verdict warns of. It gives the all-clear only if this is none. Thirst and mold on a
// whole kind aren't Troubles, because every Trouble also goes into the diary.
pub fn warning_about(jar: Jar) -> Warning? {
  // Nobody is told that all is well while a whole kind is dying of thirst or mold.
  claim every species: Species {
    if are_all_too_dry(species, jar.world) { result is not none }
  }

  claim every plant: Plant {
    if are_all_moldy(plant, jar.world) { result is not none }
  }

  // Any trouble comes ahead of those.
  claim if warning_of(troubles_of(jar), jar.setting.shade) is some(first) { result == first }

  warning_of(troubles_of(jar), jar.setting.shade)
    else thirst_warning(jar.world)
    else mold_warning(jar.world)
}

fn thirst_warning(world: World) -> Warning? {
  claim (result is not none) == any species: Species { are_all_too_dry(species, world) }

  thirsty = Species.all.filter(species => is_stranded(species, world))
  if thirsty.is_empty() { return none }
  Warning {
    title: "The ground is too dry for the {listed(thirsty.map(it => "{it.kind().name}"), "and")}",
    advice: "Turn the dry side under the drips, or add more water.",
  }
}

fn is_stranded(species: Species, world: World) -> Bool {
  claim result == are_all_too_dry(species, world)

  kind = world.animals.filter(animal => animal.species == species)
  not kind.is_empty() and kind.all(animal => world.moisture_at(animal.spot) < species.habits.driest)
}

fn mold_warning(world: World) -> Warning? {
  claim (result is not none) == any plant: Plant { are_all_moldy(plant, world) }

  harmed = Plant.all.filter(plant => is_overrun(plant, world))
  if harmed.is_empty() { return none }
  names: List<Text> = harmed.map(plant => "{plant.kind().name}")
  Warning { title: "Mold is harming the {listed(names, "and")}", advice: Trouble.moldy.advice }
}

fn is_overrun(plant: Plant, world: World) -> Bool {
  claim result == are_all_moldy(plant, world)

  homes =
    world.patches.filter(patch => if plant == :moss { patch.moss > 0 } else { patch.fern > 0 })
  not homes.is_empty() and homes.all(patch => patch.mold > harmful_mold)
}

// The most urgent trouble, and what to do about it. The usual advice on stale air is no use once
// the shade is off.
fn warning_of(troubles: [Trouble], shade: Shade) -> Warning? {
  if troubles.has(:stale_air) and shade == :bare {
    return Warning {
      title: Trouble.stale_air.title,
      advice: "With no shade to remove, it takes an opening: let in fresh air, and try more plants.",
    }
  }

  trouble = try troubles.first()

  // The verdict has already named the kinds that are missing.
  is_named = trouble is :no_plants | :no_animals
  Warning { title: if is_named { none } else { trouble.title }, advice: trouble.advice }
}

// The warning comes a little before the snails start to suffocate.
const stale_oxygen = Species.snail.habits.least_oxygen + 2000

pub fn Trouble.afflicts(self, jar: Jar) -> Bool {
  world = jar.world
  match self {
    :no_plants => not world.has_plants()
    :no_animals => world.animals.is_empty()
    :stale_air => world.air.oxygen < stale_oxygen
    :overheated => todays_peak(jar, climate => climate.air_warmth()) > scorching
    :parched => world.mean_moisture() < Plant.moss.driest
    :waterlogged => world.mean_moisture() > Plant.fern.wettest
    :gloomy => todays_peak(jar, climate => climate.light_at(0)) < Plant.moss.enough_light * 2 / 3
    :overgrazed => world.population(:snail) >= 9
    :moldy => world.patches.count(patch => patch.mold > harmful_mold) >= 3
    :lopsided => is_lopsided(world)
  }
}

fn todays_peak(jar: Jar, measure: fn(Climate) -> Int) -> Int {
  midnight = jar.day() * hours_a_day
  var peak = 0
  for hour in midnight..midnight + hours_a_day {
    peak = max(peak, measure(Climate(jar.setting, hour, jar.seed)))
  }

  peak
}

// Whether some side is nearly too dry for moss, and far drier than the jar as a whole.
fn is_lopsided(world: World) -> Bool {
  too_dry = min(Plant.moss.driest + 5, world.mean_moisture() - 10)
  [0, 60, 120, 180, 240, 300].any(bearing => {
    side = spots.filter(spot => lean(spot, bearing) > 60)
    side.sum(spot => world.moisture_at(spot)) / side.size < too_dry
  })
}
