// One hour of everything that happens by itself.
import ./animals { live_animals }
import ./climate { Climate }
import ./decay { decay }
import ./dice { Dice }
import ./plants { grow_plants }
import ./steering { move_animals }
import ./water { cycle_water }
import ./world { World, same_matter }

pub fn pass_hour(edit world: World, climate: Climate, edit dice: Dice) {
  claim same_matter(old world, world)

  cycle_water(edit world, climate, edit dice)
  grow_plants(edit world, climate, edit dice)
  move_animals(edit world, edit dice)
  live_animals(edit world, climate.air_warmth(), edit dice)
  decay(edit world, edit dice)
}
