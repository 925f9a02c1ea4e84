// Moss and ferns build themselves from the air's carbon by day, breathe a little of it back, and
// drop the rest as leaves. They drop them much faster when they're in trouble.
import ./causes { Hardship }
import ./climate { Climate }
import ./dice { Dice }
import ./kind { Kind }
import ./layout { Spot, neighbors, patch_count }
import ./units { Units, transfer }
import ./world { Air, Patch, World, has_ferns, has_moss, same_animals, same_matter }

// A plant grows to `full_size` units of carbon, at a rate of `vigor` if it has `enough_light`. It's
// content with a moisture from `driest` to `wettest`.
pub table Plant | full_size: Int | vigor: Int | enough_light: Int | driest: Int | wettest: Int {
  moss          | 500            | 1500       | 22                | 45          | 125
  fern          | 2400           | 1700       | 32                | 28          | 96
}

pub table Plant.kind(self) -> Kind {
  :moss => :moss
  :fern => :ferns
}

// Plants scorch above this warmth, in tenths of a degree.
pub const scorching = 350

// Mold that has grown past this starts on the living plants in its patch.
pub const harmful_mold = 60

// Plants grow at half speed in air with this much carbon dioxide.
const thin_air = 1200

// These are hourly rates, in parts per 100,000.
const breathing_rate = 35
const shedding_rate = 55
const creeping_odds = 500
const spore_odds = 60

const moss_runner = 30
const fern_sporeling = 160

// What a plant feels where it stands.
data Habitat { light: Int, warmth: Int, moisture: Int, mold: Int }

// A plant's death. Darkness is a matter of the whole day, so it's the jar that adds that.
pub data Withering { plant: Plant, hardships: List<Hardship> }

pub fn grow_plants(
  edit world: World,
  climate: Climate,
  edit dice: Dice,
) -> ignorable List<Withering> {
  claim same_matter(old world, world)
  claim same_animals(old world, world)
  claim if has_moss(world) { has_moss(old world) }
  claim if has_ferns(world) { has_ferns(old world) }

  var witherings = List<Withering>()
  for spot in 0..patch_count {
    habitat = Habitat {
      light: climate.light_at(spot),
      warmth: climate.warmth_at(spot),
      moisture: world.moisture_at(spot),
      mold: world.patches[spot].mold,
    }

    Patch { moss, fern, .. } = world.patches[spot]
    grow_patch(edit world.patches[spot], edit world.air, habitat, edit dice)
    if moss > 0 and world.patches[spot].moss == 0 {
      witherings.push(Plant.moss.withering(habitat, world.has_snail_at(spot)))
    }

    if fern > 0 and world.patches[spot].fern == 0 {
      witherings.push(Plant.fern.withering(habitat, world.has_snail_at(spot)))
    }

    spread_moss(edit world, spot, edit dice)
    spread_fern(edit world, spot, edit dice)
  }

  witherings
}

fn grow_patch(edit patch: Patch, edit air: Air, habitat: Habitat, edit dice: Dice) {
  claim patch.carbon() + air.carbon_dioxide == old (patch.carbon() + air.carbon_dioxide)
  claim patch.water == old patch.water and air.vapor == old air.vapor
  claim air.all_oxygen() == old air.all_oxygen()

  Plant.moss.live(edit patch.moss, edit patch.litter, edit air, habitat, edit dice)
  Plant.fern.live(edit patch.fern, edit patch.litter, edit air, habitat, edit dice)
}

fn Plant.live(
  self,
  edit size: Units,
  edit litter: Units,
  edit air: Air,
  habitat: Habitat,
  edit dice: Dice,
) {
  if size == 0 { return }
  air.feed(edit size, dice.share(size, @growth_rate(size, air, habitat)))
  air.burn(edit size, dice.share(size, breathing_rate))
  transfer(edit size, edit litter, dice.share(size, shedding_rate + @distress(habitat)))

  // A plant that has shrunk to a scrap dies.
  if size < @full_size / 25 { transfer(edit size, edit litter, size) }
}

fn Plant.growth_rate(self, size: Units, air: Air, habitat: Habitat) -> Int {
  light = min(100, habitat.light * 100 / @enough_light)
  water = (100 + 6 * (habitat.moisture - @driest - 8)).clamp(0, 100)
  room = max(0, 100 - size * 100 / @full_size)
  carbon = air.carbon_dioxide * 100 / (air.carbon_dioxide + thin_air)
  @vigor * light * water / 10_000 * room * carbon / 10_000
}

// How much faster than usual the plant sheds its leaves.
fn Plant.distress(self, habitat: Habitat) -> Int {
  parched = 10 * max(0, @driest - habitat.moisture)
  drowned = 20 * max(0, habitat.moisture - @wettest)
  scorched = 25 * max(0, habitat.warmth - scorching)
  moldy = 5 * max(0, habitat.mold - harmful_mold)
  parched + drowned + scorched + moldy
}

fn Plant.withering(self, habitat: Habitat, has_snail: Bool) -> Withering {
  var hardships = List<Hardship>()
  if habitat.moisture < @driest { hardships.push(:dry_soil) }
  if habitat.moisture > @wettest { hardships.push(:flooding) }
  if habitat.warmth > scorching { hardships.push(:scorching) }
  if habitat.mold > harmful_mold { hardships.push(:mold) }
  if has_snail { hardships.push(:snails) }
  Withering { plant: self, hardships }
}

fn any_neighbor(spot: Spot, edit dice: Dice) -> Spot {
  nearby = neighbors(spot)
  nearby[dice.below(nearby.size)]
}

// Thriving moss creeps onto bare ground beside it, if that's damp enough.
fn spread_moss(edit world: World, spot: Spot, edit dice: Dice) {
  claim same_matter(old world, world)

  if world.patches[spot].moss < 4 * moss_runner or not dice.happens(creeping_odds) { return }
  target = any_neighbor(spot, edit dice)
  if world.patches[target].moss > 0 or world.moisture_at(target) < Plant.moss.driest { return }
  world.patches[spot].moss -= moss_runner
  world.patches[target].moss += moss_runner
}

// A grown fern's spores drift anywhere in the jar, but don't take in another fern's shadow.
fn spread_fern(edit world: World, spot: Spot, edit dice: Dice) {
  claim same_matter(old world, world)

  if world.patches[spot].fern < 6 * fern_sporeling or not dice.happens(spore_odds) { return }
  target = dice.below(patch_count)
  if world.patches[target].fern > 0 or world.ferns_beside(target) > 0 { return }
  world.patches[spot].fern -= fern_sporeling
  world.patches[target].fern += fern_sporeling
}
