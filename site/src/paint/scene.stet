// Paints the whole picture, from back to front.
import browser
import ../rules/jar { Jar }
import ../rules/layout { Spot, spots }
import ../rules/world { World }
import ./brush { Pen }
import ./flora { Stamps }
import ./glass
import ./ground
import ./motion { Motion }
import ./outdoors { Sky }
import ./room
import ./space { Level, ground_y, place_of }

// What the picture remembers from one frame to the next.
pub type Scene { stamps: Stamps, pub readonly motion: Motion }

pub fn Scene.new(jar: Jar) -> Scene { Scene { stamps: Stamps(), motion: Motion(jar) } }

pub fn Scene.follow(edit self, jar: Jar, seconds: F64, is_time_lapse: Bool) {
  @motion.follow(jar, seconds, is_time_lapse)
}

pub fn Scene.paint(self, pen: Pen, jar: Jar) {
  sky = Sky(jar, @motion)
  room.paint_room(pen, jar.setting, sky, @motion)
  glass.paint_far_glass(pen)

  pen.save()
  glass.trace_jar(pen)
  pen.clip()
  ground.paint_ground(pen, jar.world, @motion.turn)
  @paint_life(pen, jar.world)
  pen.restore()

  glass.paint_near_glass(pen)
  room.paint_nightfall(pen, sky)
}

fn Scene.paint_life(self, pen: Pen, world: World) {
  level = Level { y: ground_y(world), turn: @motion.turn }
  far_to_near = spots.sorted_by(spot => level.project(place_of(spot)).y.to_int_clamped(-999, 999))
  for spot in far_to_near {
    if world.patches[spot].moss > 0 { flora.paint_moss(pen, @stamps, world, level, spot) }
  }

  for spot in spots { flora.paint_debris(pen, level, spot, world.patches[spot]) }
  for spot in far_to_near {
    if world.patches[spot].fern > 0 {
      flora.paint_fern(pen, @stamps, world, level, spot, @motion.seconds)
    }
  }
}
