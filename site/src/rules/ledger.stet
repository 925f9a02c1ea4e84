// Where the jar's water and carbon are. Each list is proved to account for every unit.
import ./world { World }

pub table Store | label: Str {
  air           | "In the air"
  glass         | "On the glass"
  soil          | "In the soil"
  gravel        | "In the gravel"
  moss          | "In moss"
  ferns         | "In ferns"
  animals       | "In animals"
  litter        | "In fallen leaves"
  mold          | "In mold"
}

pub data Holding { key store: Store, units: Int }

pub fn water_ledger(world: World) -> List<Holding> {
  claim result.sum(holding => holding.units) == world.water()

  [
    Holding { store: :air, units: world.air.vapor },
    Holding { store: :glass, units: world.beads.sum(units => Int(units)) },
    Holding { store: :soil, units: world.patches.sum(patch => Int(patch.water)) },
    Holding { store: :gravel, units: world.reservoir },
  ]
}

pub fn carbon_ledger(world: World) -> List<Holding> {
  claim result.sum(holding => holding.units) == world.exact_carbon()

  [
    Holding { store: :air, units: world.air.carbon_dioxide },
    Holding { store: :moss, units: world.patches.sum(patch => Int(patch.moss)) },
    Holding { store: :ferns, units: world.patches.sum(patch => Int(patch.fern)) },
    Holding { store: :animals, units: world.animals.sum(animal => Int(animal.body)) },
    Holding { store: :litter, units: world.patches.sum(patch => Int(patch.litter)) },
    Holding { store: :mold, units: world.patches.sum(patch => Int(patch.mold)) },
    Holding { store: :soil, units: world.patches.sum(patch => Int(patch.humus)) },
  ]
}
