// All that's kept from one visit to the next: the jar, its diary, the record and the logbook.
import format { Flat }
import json { Json }
import ./census { Census }
import ./climate { Setting, Shade, Sill }
import ./diary { Diary }
import ./jar { Jar, is_only_aired, is_only_set_to, keeps_the_lid_on }
import ./layout { pane_count }
import ./living { is_older_by, keeps_step, live_hours }
import ./logbook { Logbook }
import ./promises { is_made, is_possible }
import ./recipes { Recipe }
import ./refusal { Refusal }
import ./run { Run, began_alike, is_up_to_date }
import ./species { Species }
import ./step { JarId, Step }
import ./tending { Change }
import ./timekeeper {
  Timekeeper, has_barely_moved, has_moved_past, keeps_true_time, pays_what_is_owed,
  trusts_a_steady_clock,
}
import ./undo { can_be_taken_back, is_act_between, is_taken_back, take_back }
import ./weather { days_a_year, hours_a_day }

// A longer absence counts as this long, so that a wrong clock can't hang the page.
const longest_absence = days_a_year * hours_a_day

// `record` is the most sealed days that any jar has had with all four kinds alive. `run` is the one
// in progress, and `logbook` has those that are finished. `jars_replaced` counts each New jar and
// Plant it again. `clock` is flat because a save has its fields at the top level.
pub type Terrarium {
  pub readonly jar: Jar,
  clock: Flat<Timekeeper>,
  pub readonly diary: Diary = Diary {},
  pub readonly record: Int = 0,
  run: Run? = none,
  pub readonly logbook: Logbook = Logbook {},
  jars_replaced: Int = 0,
}
  // Each animal that was sealed in or born since is either alive, or logged as dead.
  claim if @run is some(run) { @jar.is_sealed() and is_up_to_date(run, @jar) }
  // How a run began is never rewritten.
  claim every method except [lift_lid] {
    if old @run is some(was) { @run is some(now) and began_alike(was, now) }
  }
  // Only the end of a run changes the finished ones.
  claim every method except [lift_lid] { identical(@logbook, old @logbook) }
  // Nothing else can open a sealed jar, or replace it.
  claim every method except [lift_lid] { keeps_the_lid_on(old @jar, @jar) }
  // The record never falls, and only time can raise it.
  claim every method { @record >= old @record }
  claim every method except [pass_hours, catch_up] { @record == old @record }
  // A jar's number is never used again, so no step outlasts its jar.
  claim every method except [start_over, plant_again] { @jar_id() == old @jar_id() }
  claim every method { @jars_replaced >= old @jars_replaced }
  // Whatever the clock reads, time that's been accounted for is never given back to be lived again.
  claim every method { @clock.value.caught_up_to >= old @clock.value.caught_up_to }
  // Nothing else gains or loses real time, so hurried hours come on top of real ones.
  claim every method except [put_lid_on, catch_up] { @clock == old @clock }

pub Terrarium is Json

pub fn Terrarium.new(recipe: Recipe, seed: u32, now: Moment) -> Terrarium {
  Terrarium { jar: Jar(recipe.world(), seed), clock: Flat(Timekeeper(now)) }
}

// An older save has no log of the run that it's in, so one begins with the jar as it is now.
pub fn Terrarium.run_in_progress(self) -> Run? {
  claim match result {
    some(run) => @jar.is_sealed() and is_up_to_date(run, @jar)
    none => not @jar.is_sealed()
  }

  if not @jar.is_sealed() { return none }
  @run else Run(@logbook.next_number(), @jar)
}

pub fn Terrarium.jar_id(self) -> JarId { JarId { number: @jars_replaced, seed: @jar.seed } }

pub fn Terrarium.start_over(edit self, recipe: Recipe, seed: u32) {
  claim succeeds == not old @jar.is_sealed()
  claim if fails { identical(self, old self) } else { not @jar.is_sealed() }
  claim if succeeds { @jar_id().number > old @jar_id().number }

  if @jar.is_sealed() { fail Refusal.lid_on }
  @jar = Jar(recipe.world(), seed)
  @diary = Diary {}
  @jars_replaced += 1
}

// Brings back a finished run's jar, as it stood when its lid went on.
pub fn Terrarium.plant_again(edit self, number: Int) {
  claim succeeds == (not old @jar.is_sealed() and @logbook.find(number)?.start is some(:planted(_)))
  claim if fails {
    identical(self, old self)
  } else {
    any run in @logbook.runs {
      run.number == number and run.start is :planted(start) and identical(@jar, start)
    }
  }

  claim if succeeds { not @jar.is_sealed() and @diary == Diary {} }
  claim if succeeds { @jar_id().number > old @jar_id().number }

  if @jar.is_sealed() { fail Refusal.lid_on }
  run = @logbook.find(number) else fail Refusal.run_gone
  :planted(start) = run.start else fail Refusal.start_unknown
  @jar = start
  @diary = Diary {}
  @jars_replaced += 1
}

pub fn Terrarium.put_lid_on(edit self, now: Moment) {
  claim identical(@jar.world, old @jar.world)
  claim if old @jar.is_sealed() {
    identical(self, old self)
  } else {
    @jar.seal?.hours == 0
      and @clock.value.caught_up_to == old @clock.value.real_time(now)
      and @clock.value.spare_time == 0s
  }

  claim if not old @jar.is_sealed() { keeps_true_time(old @clock.value, @clock.value, now) }

  claim if not old @jar.is_sealed() {
    @run is some(run)
      and run.start is :planted(start)
      and identical(start, old @jar)
      and every species: Species {
        run.tally(species).at_start == start.world.population(species)
      }
  }

  if @jar.is_sealed() { return }
  @clock.value.read_with_lid_off(now)
  @run = Run(@logbook.next_number(), @jar)
  @jar.put_lid_on()
  @diary.note(@jar.day(), :sealed)
  @diary.count(Census(@jar.world))
}

// `days_agreed` is the count that its keeper has agreed to give up. The count can go up while
// they're deciding.
pub fn Terrarium.lift_lid(edit self, days_agreed: Int) {
  claim succeeds == (old @jar.sealed_days() <= days_agreed)
  claim if fails { identical(self, old self) } else { is_only_aired(old @jar, @jar) }

  // A run that has lasted a day is filed just as it stands.
  claim if succeeds and old @jar.sealed_days() > 0 {
    @logbook.runs.first() is some(run)
      and is_up_to_date(run, old @jar)
      and (old @run is none or old @run == run)
  } else {
    identical(@logbook, old @logbook)
  }

  if @jar.sealed_days() > days_agreed { fail Refusal.count_went_up }
  if @run_in_progress() is some(run) {
    @diary.note_opening(@jar, run.losses)
    @logbook.file(run)
  }

  @run = none
  @jar.lift_lid()
}

// Whether `step` is all that has happened between the two.
spec fn is_step_between(step: Step, before: Terrarium, after: Terrarium) -> Bool {
  step.jar_id == before.jar_id()
    and differs_only_in_jar(before, after)
    and is_act_between(step.act, before.jar, after.jar)
}

spec fn differs_only_in_jar(before: Terrarium, after: Terrarium) -> Bool {
  identical(after, Terrarium { ..before, jar: after.jar })
}

// This would open a sealed jar without asking, so it's refused until the lid has been lifted.
pub fn Terrarium.tend(edit self, change: Change) -> ignorable Step {
  claim if succeeds { is_step_between(result, old self, self) }
  claim succeeds == (not old @jar.is_sealed() and is_possible(change, old @jar.world))
  claim if fails {
    identical(self, old self)
  } else {
    is_made(change, old @jar.world, @jar.world) and not @jar.is_sealed()
  }

  if @jar.is_sealed() { fail Refusal.lid_on }
  before = @jar
  @jar.tend(change)
  Step { jar_id: @jar_id(), act: :tended(change, before, @jar) }
}

pub fn Terrarium.turn(edit self, panes: Int) -> ignorable Step {
  claim is_step_between(result, old self, self)
  claim is_only_set_to(Setting { ..old @jar.setting, turn: @jar.setting.turn }, old @jar, @jar)
  claim (old @jar.setting.turn + panes - @jar.setting.turn) % pane_count == 0

  before = @jar.setting.turn
  @jar.turn(panes)
  Step { jar_id: @jar_id(), act: :turned(before, @jar.setting.turn) }
}

pub fn Terrarium.shade(edit self, shade: Shade) -> ignorable Step {
  claim is_step_between(result, old self, self)
  claim is_only_set_to(Setting { ..old @jar.setting, shade }, old @jar, @jar)

  before = @jar.setting.shade
  @jar.shade(shade)
  Step { jar_id: @jar_id(), act: :shaded(before, @jar.setting.shade) }
}

pub fn Terrarium.move_to(edit self, sill: Sill) -> ignorable Step {
  claim is_step_between(result, old self, self)
  claim is_only_set_to(Setting { ..old @jar.setting, sill: @jar.setting.sill }, old @jar, @jar)
  claim @jar.is_sealed() or @jar.setting.sill == sill

  before = @jar.setting.sill
  @jar.move_to(sill)
  Step { jar_id: @jar_id(), act: :moved(before, @jar.setting.sill) }
}

// Takes back a step, unless it was made in an earlier jar. The other rules are in undo.stet.
pub fn Terrarium.undo(edit self, step: Step) {
  // With the lid off, a step followed by Undo leaves everything exactly as it was.
  claim every earlier: Terrarium {
    if is_step_between(step, earlier, old self) and not earlier.jar.is_sealed() {
      succeeds and identical(self, earlier)
    }
  }

  // Whatever has happened since, Undo costs no time and no count, and rewrites no diary or log.
  claim @jar.hour == old @jar.hour and @jar.seal == old @jar.seal
  claim differs_only_in_jar(old self, self)
  claim if old @jar.is_sealed() { identical(@jar.world, old @jar.world) }

  claim succeeds == (step.jar_id == old @jar_id() and can_be_taken_back(step.act, old @jar))
  claim if fails { identical(self, old self) } else { is_taken_back(step.act, old @jar, @jar) }

  if step.jar_id != @jar_id() { fail Refusal.changed_since }
  take_back(edit @jar, step.act)
}

// Whether a sealed jar has lived just this many hours, and the record has kept step with it.
spec fn has_lived(hours: Int, before: Terrarium, after: Terrarium) -> Bool {
  is_older_by(hours, before.jar, after.jar)
    and keeps_step(before.record, after.record, before.jar, after.jar)
}

pub fn Terrarium.pass_hours(edit self, hours: Int) {
  claim if old @jar.is_sealed() {
    has_lived(max(0, hours), old self, self)
  } else {
    identical(self, old self)
  }

  var run = @run_in_progress() else return
  live_hours(edit @jar, edit run, edit @diary, edit @record, hours)
  @run = run
}

pub fn Terrarium.is_caught_up(self, now: Moment) -> Bool { @clock.value.is_caught_up(now) }

// A sealed jar lives an hour for each real one, whether or not the page is open. This returns how
// many it has just lived.
pub fn Terrarium.catch_up(edit self, now: Moment) -> Int {
  spec was = old @clock.value
  claim if old @jar.is_sealed() {
    pays_what_is_owed(result, was, @clock.value, now) and has_lived(result, old self, self)
  } else {
    result == 0 and identical(self, Terrarium { ..old self, clock: @clock })
  }

  claim trusts_a_steady_clock(was, @clock.value, now)

  // Whatever the clock reads, an hour that has been lived is never given back to be lived again.
  claim has_moved_past(result, was, @clock.value) and keeps_true_time(was, @clock.value, now)

  // The page misses no hour by asking this first, and less than a minute of the clock.
  claim if old @is_caught_up(now) { result == 0 and has_barely_moved(was, @clock.value) }

  if not @jar.is_sealed() {
    @clock.value.read_with_lid_off(now)
    return 0
  }

  hours = min(@clock.value.read_with_lid_on(now), longest_absence)
  @pass_hours(hours)
  hours
}
