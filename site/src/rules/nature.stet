// One hour of everything that happens by itself.
import ./animals { Turnover, accounts_for, live_animals }
import ./climate { Climate }
import ./decay { decay }
import ./dice { Dice }
import ./layout { is_within_a_step }
import ./plants { Withering, grow_plants }
import ./steering { move_animals }
import ./water { cycle_water, only_cool_glass_gained }
import ./world { World, comes_from, has_all_four_kinds, same_matter }

// An hour's births and deaths.
pub data News { witherings: List<Withering> = [], turnover: Turnover = Turnover {} }

// Whether each animal is within a step of where it was, or if it's newborn, of where one of its
// kind was.
pub spec fn moved_a_step_at_most(before: World, after: World) -> Bool {
  every animal in after.animals {
    any earlier in before.animals {
      comes_from(earlier, before, animal) and is_within_a_step(earlier.spot, animal.spot)
    }
  }
}

pub fn pass_hour(edit world: World, climate: Climate, edit dice: Dice) -> ignorable News {
  claim same_matter(old world, world)
  claim accounts_for(result.turnover, old world, world)
  claim moved_a_step_at_most(old world, world)
  claim only_cool_glass_gained(climate, old world, world)

  // Once a kind has died out, the jar never has all four again.
  claim if has_all_four_kinds(world) { has_all_four_kinds(old world) }

  // The animals get their one chance to move, whatever state the jar is in.
  claim move_animals.calls.size == 1

  cycle_water(edit world, climate, edit dice)
  witherings = grow_plants(edit world, climate, edit dice)
  move_animals(edit world, edit dice)
  turnover = live_animals(edit world, climate.air_warmth(), edit dice)
  decay(edit world, edit dice)
  News { witherings, turnover }
}
