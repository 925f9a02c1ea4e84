import codec
import sha256
import ./causes { Hardship }
import ./helpers { ground_of, jar_after }
import ./recipes { Recipe }
import ./refusal { Refusal }
import ./tending { Item }
import ./world { Patch }

expect [0, 23, 24, 71, 72].map(hours => jar_after(hours).sealed_days()) == [0, 0, 1, 2, 3]

test "adding or removing anything resets the count" (item: Item, is_added: Bool) {
  var jar = jar_after(48)
  jar.tend(if is_added { :add(item, none) } else { :remove(item, none) })
  expect not jar.is_sealed()
  jar.put_lid_on()
  expect jar.sealed_days() == 0
}

test "turning, shading and a refused change all keep the count" {
  var jar = jar_after(48, recipe: :bog)
  jar.turn(-3)
  jar.shade(:linen)
  jar.put_lid_on()
  expect jar.tend(:remove(:gravel, none)) fails Refusal.none_left
  expect jar.sealed_days() == 2
  expect jar.setting == Setting { sill: :east, shade: :linen, turn: 21 }
}

test "lifting the lid changes the air, and nothing else" {
  var jar = jar_after(0)
  for _ in 0..6 { jar.tend(:add(:water, none)) }
  jar.put_lid_on()
  for _ in 0..72 { jar.pass_hour() }
  before = jar.world
  expect before.reservoir > 0 and before.beads.any(units => units > 0) and before.air != room_air
  jar.lift_lid()
  expect jar.world == World { ..before, air: room_air }
}

test "a saved jar carries on just as it would have" {
  var restored = json.decode<Jar>(json.encode(jar_after(30)))
  for _ in 0..30 { restored.pass_hour() }
  expect restored == jar_after(60)
}

test "water can't be smuggled into a sealed jar by editing its save" {
  saved = json.encode(jar_after(0))
  expect json.try_decode<Jar>(saved) is not none
  expect json.try_decode<Jar>(saved.replace(`"vapor":300`, `"vapor":301`)) is none
}

test "a save in which two animals share an id is refused" {
  saved = json.encode(jar_after(0))
  expect json.try_decode<Jar>(saved.replace(`"id":1,`, `"id":0,`)) is none
}

test "any jar that can be planted runs for two days" (
  recipe: Recipe,
  sill: Sill,
  changes: List<Change>,
) {
  var jar = Jar(recipe.world(), 1)
  jar.move_to(sill)
  for change in changes {
    jar.tend(change) catch _ { continue }
  }

  totals = (jar.world.water(), jar.world.carbon())
  jar.put_lid_on()
  for _ in 0..48 { jar.pass_hour() }
  expect (jar.world.water(), jar.world.carbon()) == totals
}

// A fingerprint of everything in a jar after 200 days, with a turn now and then.
fn life_of(recipe: Recipe, sill: Sill, shade: Shade, seed: u32) -> Text {
  var jar = Jar(recipe.world(), seed)
  jar.move_to(sill)
  jar.shade(shade)
  jar.put_lid_on()
  for hour in 0..200 * 24 {
    if hour % 500 == 499 { jar.turn(7) }
    jar.pass_hour()
  }

  codec.hex(sha256.sha256(json.encode(jar).bytes))[..16]
}

// These were taken before there was a logbook. They change only if jars are meant to live
// otherwise.
test life_of {
  :woodland, :east, :bare, 1   => "bd4afbc44f8c799d"
  :woodland, :north, :linen, 2 => "f9cd8498a6fd6158"
  :woodland, :south, :bare, 3  => "1cb42fedb5e454f5"
  :bog, :west, :lace, 4        => "347849463aa70c26"
}

test "darkness goes by the day on which a plant dies, to its last hour, and is named first" {
  var world = ground_of(Patch {})
  world.patches[0].moss = 10
  setting = Setting { sill: :north, shade: :lace }
  var jar = Jar { world, seed: 1, setting, hour: 90 * 24 }
  while not Trouble.gloomy.afflicts(jar) { jar.hour += 1 }
  expect jar.day() > 90

  is_the_hour_before = each(true, false)
  if is_the_hour_before { jar.hour -= 1 }
  expected: List<Hardship> = if is_the_hour_before { [:dry_soil] } else { [:darkness, :dry_soil] }
  jar.put_lid_on()
  expect jar.pass_hour().witherings.map(withering => withering.hardships) == [expected]
}

test "a plant that a full jar of snails eats up is still reported" (seed: u32) {
  var world = ground_of(Patch { water: 700 })
  world.patches[0].moss = 40
  for _ in 0..14 { world.welcome(:snail, 0, 200) }
  var jar = Jar(world, seed)
  jar.put_lid_on()
  while jar.pass_hour().witherings.is_empty() { expect jar.world.has_plants() }
  expect not jar.world.has_plants()
}
