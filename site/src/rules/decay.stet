// Fallen leaves return as soil, and the soil slowly gives its carbon back to the air. Leaves that
// lie too long in the damp go moldy.
import ./dice { Dice }
import ./layout { patch_count }
import ./units { transfer }
import ./world { Air, Patch, World, same_animals, same_matter, same_plants }

// These are hourly rates in sodden ground, in parts per 100,000.
const rotting_rate = 60
const humus_breathing_rate = 120
const mold_dying_rate = 150

// Mold needs more than this much litter and moisture.
const mold_litter = 90
const mold_moisture = 55

pub fn decay(edit world: World, edit dice: Dice) {
  claim same_matter(old world, world)
  claim same_animals(old world, world) and same_plants(old world, world)

  for spot in 0..patch_count {
    moisture = min(world.moisture_at(spot), 100)
    rot(edit world.patches[spot], edit world.air, moisture, edit dice)
  }
}

fn rot(edit patch: Patch, edit air: Air, moisture: Int, edit dice: Dice) {
  claim patch.carbon() + air.carbon_dioxide == old (patch.carbon() + air.carbon_dioxide)
  claim patch.water == old patch.water and air.vapor == old air.vapor
  claim air.all_oxygen() == old air.all_oxygen()

  transfer(
    edit patch.litter,
    edit patch.humus,
    dice.share(patch.litter, rotting_rate * moisture / 100),
  )
  air.burn(edit patch.humus, dice.share(patch.humus, humus_breathing_rate * moisture / 100))
  transfer(edit patch.mold, edit patch.humus, dice.share(patch.mold, mold_dying_rate))

  if patch.litter > mold_litter and moisture > mold_moisture {
    spoiled = dice.share(patch.litter - mold_litter, 25 * (moisture - mold_moisture))
    transfer(edit patch.litter, edit patch.mold, spoiled)
  }
}
