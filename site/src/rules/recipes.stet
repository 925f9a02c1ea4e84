// Jars that come ready planted. Each is made by the same steps that a person could take.
import ./tending { Item, tend }
import ./world { World, has_distinct_ids, is_uncrowded }

// `helpings` has a number for each Item, in order.
pub table Recipe | label: Str  | helpings: [Int; 7] {
  woodland       | "Woodland"  | [2, 2, 11, 24, 3, 3, 2]
  bog            | "Snail bog" | [0, 1, 12, 12, 1, 0, 7]
  empty          | "Empty jar" | [0, 0, 0, 0, 0, 0, 0]
}

pub fn Recipe.world(self) -> World {
  claim has_distinct_ids(result) and is_uncrowded(result)

  var world = World {}
  for item in Item.all {
    for _ in 0..@helpings[Int(item)] {
      tend(edit world, :add(item, none)) catch _ { panic("a recipe doesn't fit in the jar") }
    }
  }

  world
}
