import ./climate { Sill }
import ./helpers { ground_of }
import ./recipes { Recipe }
import ./tending { Change }
import ./world { Patch, World }

fn lack_of(counts: [u16; 4]) -> Text? { lack_in_words(Census { counts }) }

test lack_of {
  [1, 1, 1, 1] => none
  [0, 1, 1, 1] => "There's no moss"
  [1, 0, 1, 1] => "There are no ferns"
  [1, 1, 0, 0] => "There are no springtails or snails"
  [0, 0, 0, 0] => "There's no moss, and no ferns, springtails or snails"
}

test "stale air with no shade is told even when there are no plants" {
  var world = ground_of(Patch { water: 660 })
  world.air.oxygen = 11_000
  var jar = Jar(world, 1)
  expect troubles_of(jar) == [:no_plants, :no_animals, :stale_air]
  expect verdict_on(jar).heading == "The air is going stale"
  jar.shade(:lace)
  expect verdict_on(jar).heading is none
  expect verdict_on(jar).advice == "A world needs moss or ferns to make its oxygen."
}

// The heading of the verdict's warning, if it gives one.
fn title_of(jar: Jar) -> Text {
  verdict = verdict_on(jar)
  if verdict.is_all_clear { "" } else { verdict.heading else "" }
}

// The woodland's warning after each sealed hour, for as long as it has all four kinds. The last is
// from the hour of the first loss.
fn titles_until_a_loss(changes: [Change], sill: Sill) -> List<Text> {
  var jar = Jar(Recipe.woodland.world(), 1)
  for change in changes { jar.tend(change) }
  jar.move_to(sill)
  jar.put_lid_on()
  var titles: List<Text> = [title_of(jar)]
  while Census(jar.world).has_every_kind() {
    jar.pass_hour()
    titles.push(title_of(jar))
  }

  titles
}

const dry_snails = "The ground is too dry for the snails"

test "at 48% on North, the snails' dry ground is told until the last one dies" {
  titles = titles_until_a_loss(List.filled(3, Change.remove(:water, none)), :north)
  expect titles.size - 1 == 200
  expect titles[..200].all(title => title == dry_snails) and titles[200] != dry_snails
}

test "at 54% on North, it's told from the hour that the ground dries out" {
  titles = titles_until_a_loss(List.filled(2, Change.remove(:water, none)), :north)
  expect titles.size - 1 == 1256
  expect titles[..1057].all(title => title == "")
  expect titles[1057..1256].all(title => title == dry_snails)
}

test "at 90% on East, the mold on the only fern is told until it dies" {
  changes = List.filled(2, Change.remove(:fern, none)) + List.filled(4, Change.add(:water, none))
  titles = titles_until_a_loss(changes, :east)
  expect titles.size - 1 == 666
  expect titles[..335].all(title => title == "")
  expect titles[341..666].all(title => title == "Mold is harming the ferns")
}

test "the woodland's dry side is still told ahead of the animals that stand on it" {
  set_time_limit(120s)
  titles = titles_until_a_loss([], :east)
  expect titles.size - 1 == 7548
  expect titles[..363].all(title => title == "")
  expect titles[929] == "One side is drying out"
}

// Damp ground, with a moss, a fern, a springtail and a snail on each of the first two patches.
fn two_of_each() -> World {
  var world = ground_of(Patch { water: 660 })
  for spot in 0..2 {
    world.patches[spot].moss = 240
    world.patches[spot].fern = 1000
    for species in Species.all { world.welcome(species, spot, species.habits.grown) }
  }

  world
}

fn title_with(waters: [Int; 2], molds: [Int; 2]) -> Text {
  var world = two_of_each()
  for spot in 0..2 {
    world.patches[spot].water = waters[spot]
    world.patches[spot].mold = molds[spot]
  }

  title_of(Jar(world, 1))
}

test title_with {
  [520, 0], [0, 0]     => ""
  [519, 450], [0, 0]   => "The ground is too dry for the snails"
  [449, 449], [0, 0]   => "The ground is too dry for the springtails and snails"
  [660, 660], [61, 60] => ""
  [660, 660], [61, 61] => "Mold is harming the moss and ferns"
  [519, 519], [61, 61] => "The ground is too dry for the snails"
}

test "a kind that's missing isn't warned of, and the others still are" {
  var world = two_of_each()
  world.animals.retain(animal => animal.species == :springtail)
  for edit patch in world.patches { patch.fern = 0 }
  expect most_urgent(Jar(world, 1)) == :only_missing_kinds
  for spot in 0..2 { world.patches[spot].mold = 61 }
  expect title_of(Jar(world, 1)) == "Mold is harming the moss"
  for spot in 0..2 { world.patches[spot].water = 449 }
  expect title_of(Jar(world, 1)) == "The ground is too dry for the springtails"
}

// The README's first jar relies on this.
test "whatever its seed, the woodland is clear for two days, and too dry for snails at 48%" (
  seed: u32,
) {
  var jar = Jar(Recipe.woodland.world(), seed), dry = copy jar
  for _ in 0..3 { dry.tend(:remove(:water, none)) }
  expect title_of(dry) == dry_snails and most_urgent(jar) == :all_clear_open
  jar.put_lid_on()
  for _ in 0..48 {
    expect most_urgent(jar) == :all_clear_sealed
    jar.pass_hour()
  }
}
