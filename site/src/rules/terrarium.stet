// All that's kept from one visit to the next: the jar, its diary and the record.
import json { Json }
import ./census { Census }
import ./climate { Setting, Shade, Sill }
import ./diary { Diary }
import ./jar { Jar, is_only_aired, is_only_set_to, keeps_the_lid_on }
import ./layout { pane_count }
import ./promises { is_made, is_possible }
import ./recipes { Recipe }
import ./tending { Change, Refusal }
import ./weather { days_a_year, hours_a_day }
import ./world { has_all_four_kinds }

// A longer absence counts as this long, so that a wrong clock can't hang the page.
const longest_absence = days_a_year * hours_a_day

// `record` is the most sealed days that any jar has had with all four kinds alive. The jar has
// lived through real time up to `caught_up_to`.
pub type Terrarium {
  pub readonly jar: Jar,
  caught_up_to: Moment,
  pub readonly diary: Diary = Diary {},
  pub readonly record: Int = 0,
}
  // Nothing else can open a sealed jar, or replace it.
  claim every method except [lift_lid] { keeps_the_lid_on(old @jar, @jar) }
  // The record never falls, and only time can raise it.
  claim every method { @record >= old @record }
  claim every method except [pass_hours, catch_up] { @record == old @record }

pub Terrarium is Json

pub fn Terrarium.new(recipe: Recipe, seed: u32, now: Moment) -> Terrarium {
  Terrarium { jar: Jar(recipe.world(), seed), caught_up_to: now }
}

pub fn Terrarium.start_over(edit self, recipe: Recipe, seed: u32) {
  claim succeeds == not old @jar.is_sealed()
  claim if fails { identical(self, old self) } else { not @jar.is_sealed() }

  if @jar.is_sealed() { fail Refusal.lid_on }
  @jar = Jar(recipe.world(), seed)
  @diary = Diary {}
}

pub fn Terrarium.put_lid_on(edit self, now: Moment) {
  claim identical(@jar.world, old @jar.world)
  claim if old @jar.is_sealed() {
    identical(self, old self)
  } else {
    @jar.seal?.hours == 0 and @caught_up_to == now
  }

  if @jar.is_sealed() { return }
  @jar.put_lid_on()
  @caught_up_to = now
  @diary.note(@jar.day(), :sealed)
  @diary.count(Census(@jar.world))
}

// `days_agreed` is the count that its keeper has agreed to give up. The count can go up while
// they're deciding.
pub fn Terrarium.lift_lid(edit self, days_agreed: Int) {
  claim succeeds == (old @jar.sealed_days() <= days_agreed)
  claim if fails { identical(self, old self) } else { is_only_aired(old @jar, @jar) }

  if @jar.sealed_days() > days_agreed { fail Refusal.count_went_up }
  if @jar.is_sealed() { @diary.note(@jar.day(), :opened(@jar.sealed_days())) }
  @jar.lift_lid()
}

// This would open a sealed jar without asking, so it's refused until the lid has been lifted.
pub fn Terrarium.tend(edit self, change: Change) {
  claim succeeds == (not old @jar.is_sealed() and is_possible(change, old @jar.world))
  claim if fails {
    identical(self, old self)
  } else {
    is_made(change, old @jar.world, @jar.world) and not @jar.is_sealed()
  }

  if @jar.is_sealed() { fail Refusal.lid_on }
  @jar.tend(change)
}

pub fn Terrarium.turn(edit self, panes: Int) {
  claim is_only_set_to(Setting { ..old @jar.setting, turn: @jar.setting.turn }, old @jar, @jar)
  claim (old @jar.setting.turn + panes - @jar.setting.turn) % pane_count == 0

  @jar.turn(panes)
}

pub fn Terrarium.shade(edit self, shade: Shade) {
  claim is_only_set_to(Setting { ..old @jar.setting, shade }, old @jar, @jar)

  @jar.shade(shade)
}

pub fn Terrarium.move_to(edit self, sill: Sill) {
  claim is_only_set_to(Setting { ..old @jar.setting, sill: @jar.setting.sill }, old @jar, @jar)
  claim @jar.is_sealed() or @jar.setting.sill == sill

  @jar.move_to(sill)
}

// Whether a sealed jar has lived just this many hours, and the record has kept step with it.
spec fn has_lived(hours: Int, before: Terrarium, after: Terrarium) -> Bool {
  days = after.jar.sealed_days()
  after.jar.hour == before.jar.hour + hours
    and after.jar.setting == before.jar.setting
    and after.record <= max(before.record, days)
    and (has_all_four_kinds(before.jar.world) or after.record == before.record)
    and if has_all_four_kinds(after.jar.world) and days > before.jar.sealed_days() {
      after.record >= days
    }
}

pub fn Terrarium.pass_hours(edit self, hours: Int) {
  claim if old @jar.is_sealed() {
    has_lived(max(0, hours), old self, self)
  } else {
    identical(self, old self)
  }

  // Hurried hours come on top of real ones.
  claim @caught_up_to == old @caught_up_to

  for lived in 0..hours {
    invariant keeps_the_lid_on(old @jar, @jar) and @record >= old @record
    invariant if has_all_four_kinds(@jar.world) { has_all_four_kinds(old @jar.world) }
    invariant if old @jar.is_sealed() {
      has_lived(lived, old self, self)
    } else {
      identical(self, old self)
    }

    days_before = @jar.sealed_days()
    @jar.pass_hour()
    if @jar.sealed_days() == days_before { continue }
    @diary.write_up(@jar)
    if Census(@jar.world).has_every_kind() { @record = max(@record, @jar.sealed_days()) }
  }
}

pub fn Terrarium.is_caught_up(self, now: Moment) -> Bool {
  @caught_up_to <= now < @caught_up_to + 1h
}

// A sealed jar lives an hour for each real one, whether or not the page is open. This returns how
// many it has just lived.
pub fn Terrarium.catch_up(edit self, now: Moment) -> Int {
  spec away = max(0, now.micros() - old @caught_up_to.micros())
  spec an_hour = 3_600_000_000
  claim if old @jar.is_sealed() {
    result == min(away / an_hour, 8760) and has_lived(result, old self, self)
  } else {
    result == 0 and identical(self, old self)
  }

  // No hour is lived twice, and the part of one that's left over isn't lost.
  claim if old @jar.is_sealed() { now.micros() - @caught_up_to.micros() == away % an_hour }

  // Whatever the clock reads, the hours that have been lived stay behind it.
  claim @caught_up_to.micros() >= old @caught_up_to.micros() + result * an_hour

  // The page misses nothing by asking this first.
  claim if old @is_caught_up(now) { result == 0 and @caught_up_to == old @caught_up_to }

  if not @jar.is_sealed() { return 0 }
  hours = max(0, (now - @caught_up_to).ms() / 1h.ms())

  // If the clock has been put back, time goes on from its new reading.
  @caught_up_to = min(now, @caught_up_to + 1h * hours)
  lived = min(hours, longest_absence)
  @pass_hours(lived)
  lived
}
