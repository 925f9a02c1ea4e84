import ./world { Patch, World }

// Two scoops of soil hold 1,000 units of water a patch, so a patch's moisture is a tenth of its
// water.
pub fn ground_of(patch: Patch) -> World {
  var world = World { gravel: 2, soil: 2 }
  world.patches.fill(patch)
  world
}
