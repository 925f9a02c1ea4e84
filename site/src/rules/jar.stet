// The jar and its lid. Only this file can change what's in a jar, so the lid's rules are kept here.
import json { Json }
import ./animals { accounts_for }
import ./climate { Climate, Setting, Shade, Sill }
import ./dice { Dice }
import ./layout { pane_count }
import ./nature { News }
import ./promises { is_made, is_possible }
import ./tending { Change }
import ./troubles { Trouble }
import ./weather { hours_a_day }
import ./world { World, has_all_four_kinds, has_distinct_ids, is_uncrowded, room_air, same_matter }

const first_hour = 10

// What the jar held when the lid went on, and how long ago that was.
pub data Seal { water: Int, carbon: Int, hours: u32 = 0 }

// `seal` is none while the lid is off. `hour` counts from midnight on the jar's first day.
pub type Jar {
  pub readonly world: World,
  pub readonly seed: u32,
  pub readonly setting: Setting = Setting {},
  pub readonly hour: u32 = first_hour,
  pub readonly seal: Seal? = none,
}
  // While the lid is on, the totals of water and carbon are what they were when it went on.
  claim if @seal is some(seal) {
    @world.water() == seal.water and @world.exact_carbon() == seal.carbon
  }
  // No method gets round that by sealing the jar afresh.
  claim every method except [lift_lid, tend] { keeps_the_lid_on(old self, self) }
  claim is_uncrowded(@world)
  // allow(slow-guard): the claim above has limited a save to 134 animals.
  claim has_distinct_ids(@world)

// Whether a jar that was sealed still is, on the same sill, with the same matter, and with every
// hour since then added to its count.
pub spec fn keeps_the_lid_on(before: Jar, after: Jar) -> Bool {
  if before.seal is some(was) {
    after.seal is some(now)
      and same_matter(before.world, after.world)
      and after.setting.sill == before.setting.sill
      and after.hour >= before.hour
      and now.hours - was.hours == after.hour - before.hour
  }
}

// Whether the lid has come off and the air is the room's, with nothing else changed.
pub spec fn is_only_aired(before: Jar, after: Jar) -> Bool {
  identical(after, Jar { ..before, seal: none, world: World { ..before.world, air: room_air } })
}

// Whether the jar has this setting, with nothing else changed.
pub spec fn is_only_set_to(setting: Setting, before: Jar, after: Jar) -> Bool {
  identical(after, Jar { ..before, setting })
}

// Whether the jar has these contents, with nothing else changed.
pub spec fn is_only_filled_with(world: World, before: Jar, after: Jar) -> Bool {
  identical(after, Jar { ..before, world })
}

pub Jar is Json

pub fn Jar.new(take world: World, seed: u32) -> Jar {
  proved require has_distinct_ids(world) and is_uncrowded(world)
  claim not result.is_sealed() and identical(result.world, world)

  Jar { world, seed }
}

pub fn Jar.is_sealed(self) -> Bool { @seal is not none }

pub fn Jar.sealed_days(self) -> Int {
  claim match @seal {
    some(seal) => 24 * result <= seal.hours < 24 * (result + 1)
    none => result == 0
  }

  Int(@seal?.hours else 0) / hours_a_day
}

pub fn Jar.day(self) -> Int { Int(@hour) / hours_a_day }

pub fn Jar.climate(self) -> Climate { Climate(@setting, @hour, @seed) }

pub fn Jar.put_lid_on(edit self) {
  claim identical(@world, old @world)
  claim (@seed, @setting, @hour) == old (@seed, @setting, @hour)
  claim if old @is_sealed() { @seal == old @seal } else { @seal?.hours == 0 }

  if not @is_sealed() {
    @seal = Seal { water: @world.water(), carbon: @world.carbon() }
  }
}

// The jar's air is swapped for the room's.
pub fn Jar.lift_lid(edit self) {
  claim not @is_sealed() and @sealed_days() == 0
  claim is_only_aired(old self, self)

  @seal = none
  @world.air = room_air
}

// Any addition or removal counts as an opening. One that's refused changes nothing.
pub fn Jar.tend(edit self, change: Change) {
  claim succeeds == is_possible(change, old @world)
  claim if succeeds {
    is_made(change, old @world, @world) and @world.air == room_air
  }

  claim (@seed, @setting, @hour) == old (@seed, @setting, @hour)
  claim if fails { identical(self, old self) } else { not @is_sealed() and @sealed_days() == 0 }

  var tended = copy @world
  tending.tend(edit tended, change)
  @lift_lid()
  @world = World { ..tended, air: @world.air }
}

// Gives an open jar the contents that it had earlier.
pub fn Jar.put_back(edit self, earlier: Jar) {
  proved require not @is_sealed()
  claim is_only_filled_with(earlier.world, old self, self)

  @world = earlier.world
}

// Time stands still while the lid is off, so there's no hurry over planting.
pub fn Jar.pass_hour(edit self) -> ignorable News {
  claim same_matter(old @world, @world)
  claim accounts_for(result.turnover, old @world, @world)
  claim nature.moved_a_step_at_most(old @world, @world)
  claim if has_all_four_kinds(@world) { has_all_four_kinds(old @world) }
  claim nature.pass_hour.calls.size == if old @is_sealed() { 1 } else { 0 }
  claim @setting == old @setting and @seed == old @seed
  claim match old @seal {
    some(seal) => @seal is some(now) and now.hours == seal.hours + 1
    none => identical(self, old self)
  }

  seal = @seal else return News {}
  var dice = Dice(@seed, @hour)
  climate = @climate()
  var news = nature.pass_hour(edit @world, climate, edit dice)
  for edit withering in news.witherings {
    if Trouble.gloomy.afflicts(self) { withering.hardships.insert(0, :darkness) }
  }

  @hour += 1
  @seal = Seal { ..seal, hours: seal.hours + 1 }
  news
}

pub fn Jar.turn(edit self, panes: Int) {
  claim identical(@world, old @world) and @seal == old @seal
  claim is_only_set_to(Setting { ..old @setting, turn: @setting.turn }, old self, self)
  claim (old @setting.turn + panes - @setting.turn) % pane_count == 0

  @setting.turn = (@setting.turn + panes).floor_mod(pane_count)
}

pub fn Jar.shade(edit self, shade: Shade) {
  claim identical(@world, old @world) and @seal == old @seal
  claim is_only_set_to(Setting { ..old @setting, shade }, old self, self)

  @setting.shade = shade
}

// The sill is chosen before the lid goes on, and a sealed jar stays there.
pub fn Jar.move_to(edit self, sill: Sill) {
  claim if old @is_sealed() {
    identical(self, old self)
  } else {
    is_only_set_to(Setting { ..old @setting, sill }, old self, self)
  }

  if not @is_sealed() { @setting.sill = sill }
}
