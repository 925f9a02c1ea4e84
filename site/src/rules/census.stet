// A count of what's alive in the jar.
import ./kind { Kind }
import ./world { World, has_all_four_kinds }

pub data Census { counts: [u16; 4] }

pub fn Census.new(world: World) -> Census {
  claim result.has_every_kind() == has_all_four_kinds(world)

  Census {
    counts: [
      u16(world.patches.count(patch => patch.moss > 0)),
      u16(world.patches.count(patch => patch.fern > 0)),
      u16(world.population(:springtail)),
      u16(world.population(:snail)),
    ],
  }
}

pub fn Census.count(self, kind: Kind) -> Int { @counts[Int(kind)] }

pub fn Census.has_every_kind(self) -> Bool { @counts.all(count => count > 0) }

pub fn Census.lost_since(self, earlier: Census) -> List<Kind> {
  Kind.all.filter(kind => earlier.count(kind) > 0 and @count(kind) == 0)
}

pub fn Census.in_words(self) -> Text {
  living = Kind.all.filter(kind => @count(kind) > 0)
  if living.is_empty() { return "nothing alive" }
  living.map(kind => @count(kind).with_noun(kind.one, kind.many)).join(", ")
}
