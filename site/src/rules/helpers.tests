import ./climate { Shade, Sill }
import ./jar { Jar }
import ./recipes { Recipe }
import ./tending { Item }
import ./terrarium { Terrarium }
import ./world { Patch, World }

// Two scoops of soil hold 1,000 units of water a patch, so a patch's moisture is a tenth of its
// water.
pub fn ground_of(patch: Patch) -> World {
  var world = World { gravel: 2, soil: 2 }
  world.patches.fill(patch)
  world
}

// A fresh woodland with seed 1, and its lid off.
pub fn woodland(sill: Sill = :east, shade: Shade = :bare, now: Moment? = none) -> Terrarium {
  var terrarium = Terrarium(:woodland, 1, now else Clock.now())
  terrarium.move_to(sill)
  terrarium.shade(shade)
  terrarium
}

// One helping each of soil and the four kinds, with no water, and its lid off.
pub fn one_of_each(seed: u32 = 1, now: Moment? = none) -> Terrarium {
  var terrarium = Terrarium(:empty, seed, now else Clock.now())
  for item in [Item.soil, :moss, :fern, :springtails, :snail] { terrarium.tend(:add(item, none)) }
  terrarium
}

pub fn seal_for(edit terrarium: Terrarium, hours: Int) {
  terrarium.put_lid_on(Clock.now())
  terrarium.pass_hours(hours)
}

// A jar with seed 1, whose lid has just gone on.
pub fn sealed(recipe: Recipe = :woodland) -> Terrarium {
  var terrarium = Terrarium(recipe, 1, Clock.now())
  seal_for(edit terrarium, 0)
  terrarium
}

// Seals it for this many hours, and lifts the lid again.
pub fn finish_run(edit terrarium: Terrarium, hours: Int) {
  seal_for(edit terrarium, hours)
  terrarium.lift_lid(hours / 24)
}

// A jar by itself, with no diary or log, that has been sealed for this many hours.
pub fn jar_after(
  hours: Int,
  recipe: Recipe = :woodland,
  sill: Sill = :east,
  shade: Shade = :bare,
) -> Jar {
  var jar = Jar(recipe.world(), 1)
  jar.move_to(sill)
  jar.shade(shade)
  jar.put_lid_on()
  for _ in 0..hours { jar.pass_hour() }
  jar
}
