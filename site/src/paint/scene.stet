// Paints the whole picture, from back to front.
import browser
import ../rules/jar { Jar }
import ../rules/layout { Spot, spots }
import ../rules/world { World }
import ./brush { Pen }
import ./critters { Critters }
import ./dew { Dew }
import ./fauna
import ./flora { Stamps }
import ./glass
import ./ground
import ./lid
import ./motion { Manner, Motion }
import ./outdoors { Sky }
import ./room
import ./space { Level, Point, ground_y, place_of }

// What the picture remembers from one frame to the next.
pub type Scene { stamps: Stamps, critters: Critters, dew: Dew, pub readonly motion: Motion }

pub fn Scene.new(jar: Jar) -> Scene {
  Scene {
    stamps: Stamps(),
    critters: Critters(jar.world.animals),
    dew: Dew(jar.world),
    motion: Motion(jar),
  }
}

pub fn Scene.follow(edit self, jar: Jar, seconds: F64, manner: Manner) {
  @motion.follow(jar, seconds, manner)
  @dew.follow(jar.world, seconds)
  @critters.follow(jar.world.animals, @motion.seconds, seconds)
}

pub fn Scene.paint(self, pen: Pen, jar: Jar, marked: Spot?) {
  level = Level { y: ground_y(jar.world), turn: @motion.turn }
  sky = Sky(jar, @motion)
  room.paint_room(pen, jar.setting, sky, @motion)
  glass.paint_far_glass(pen)

  pen.save()
  glass.trace_jar(pen)
  pen.clip()
  @dew.paint(pen, level, :far)
  ground.paint_ground(pen, jar.world, @motion.turn)
  @paint_life(pen, jar.world, level)
  if marked is some(spot) { ground.paint_marker(pen, level, spot) }
  @dew.paint(pen, level, :near)
  pen.restore()

  glass.paint_near_glass(pen)
  lid.paint_tag(pen, jar.sealed_days(), @motion)
  lid.paint_lid(pen, @motion)
  room.paint_nightfall(pen, sky)
}

// Something that stands up from the ground, and hides what's behind it.
type Upright = fern(Spot) | critter(id: Int)

fn Scene.paint_life(self, pen: Pen, world: World, level: Level) {
  for spot in spots.sorted_by(spot => nearness(level, place_of(spot))) {
    if world.patches[spot].moss > 0 { flora.paint_moss(pen, @stamps, world, level, spot) }
  }

  for spot in spots { flora.paint_debris(pen, level, spot, world.patches[spot]) }
  for (upright, _) in @uprights(world).sorted_by(((_, place)) => nearness(level, place)) {
    match upright {
      :fern(spot) => flora.paint_fern(pen, @stamps, world, level, spot, @motion.seconds)
      :critter(id) => fauna.paint_critter(pen, level, id, @critters.by_id[id], @motion.seconds)
    }
  }
}

fn Scene.uprights(self, world: World) -> List<(Upright, Point)> {
  ferns = spots.filter(spot => world.patches[spot].fern > 0)
  ferns.map(spot => (Upright.fern(spot), place_of(spot)))
    + @critters.by_id.map((id, critter) => (Upright.critter(id), critter.place))
}

fn nearness(level: Level, place: Point) -> Int { level.project(place).y.to_int_clamped(-999, 999) }
