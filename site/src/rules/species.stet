import ./kind { Kind }

pub table Species | habits: Habits {
  springtail      | springtail_habits
  snail           | snail_habits
}

pub table Species.kind(self) -> Kind {
  :springtail => :springtails
  :snail      => :snails
}

// Sizes are in units of carbon, times are in hours, and odds and rates are hourly, in parts per
// 100,000.
pub data Habits {
  newborn: Int,
  grown: Int,  // Below this size it's hungry, and from this size it can breed.
  starved: Int,
  bite: Int,
  plenty: Int,  // A patch with this much food is as good as any.
  breathing_rate: Int,
  driest: Int,  // On ground with less moisture than this it gets thirsty.
  deadly_thirst: Int,
  least_oxygen: Int,
  lifespan: Int,
  walking_odds: Int,
  breeding_odds: Int,
  most: Int,  // The jar has room for no more than this many.
}

const springtail_habits = Habits {
  newborn: 8,
  grown: 20,
  starved: 4,
  bite: 1,
  plenty: 60,
  breathing_rate: 400,
  driest: 45,
  deadly_thirst: 60,
  least_oxygen: 7000,
  lifespan: 70 * 24,
  walking_odds: 40_000,
  breeding_odds: 450,
  most: 120,
}

const snail_habits = Habits {
  newborn: 70,
  grown: 260,
  starved: 35,
  bite: 4,
  plenty: 400,
  breathing_rate: 220,
  driest: 52,
  deadly_thirst: 200,
  least_oxygen: 10_000,
  lifespan: 400 * 24,
  walking_odds: 14_000,
  breeding_odds: 70,
  most: 14,
}
