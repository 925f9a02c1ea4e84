// All that's kept from one visit to the next: the jar, its diary and the record.
import json { Json }
import ./census { Census }
import ./diary { Diary }
import ./jar { Jar }
import ./recipes { Recipe }
import ./tending { Change }
import ./weather { days_a_year, hours_a_day }

// A longer absence counts as this long, so that a wrong clock can't hang the page.
const longest_absence = days_a_year * hours_a_day

// `record` is the most sealed days that any jar has had with all four kinds alive. The jar has
// lived through real time up to `caught_up_to`.
pub data Terrarium is Json {
  jar: Jar,
  caught_up_to: Moment,
  diary: Diary = Diary {},
  record: Int = 0,
}

pub fn Terrarium.new(recipe: Recipe, seed: u32, now: Moment) -> Terrarium {
  Terrarium { jar: Jar(recipe.world(), seed), caught_up_to: now }
}

pub fn Terrarium.start_over(edit self, recipe: Recipe, seed: u32) {
  @jar = Jar(recipe.world(), seed)
  @diary = Diary {}
}

pub fn Terrarium.put_lid_on(edit self, now: Moment) {
  if @jar.is_sealed() { return }
  @jar.put_lid_on()
  @caught_up_to = now
  @diary.note(@jar.day(), :sealed)
  @diary.count(Census(@jar.world))
}

pub fn Terrarium.lift_lid(edit self) {
  if @jar.is_sealed() { @diary.note(@jar.day(), :opened(@jar.sealed_days())) }
  @jar.lift_lid()
}

pub fn Terrarium.tend(edit self, change: Change) {
  (was_sealed, days) = (@jar.is_sealed(), @jar.sealed_days())
  @jar.tend(change)
  if was_sealed { @diary.note(@jar.day(), :opened(days)) }
}

pub fn Terrarium.pass_hours(edit self, hours: Int) {
  for _ in 0..hours {
    days_before = @jar.sealed_days()
    @jar.pass_hour()
    if @jar.sealed_days() == days_before { continue }
    @diary.write_up(@jar)
    if Census(@jar.world).has_every_kind() { @record = max(@record, @jar.sealed_days()) }
  }
}

pub fn Terrarium.is_caught_up(self, now: Moment) -> Bool {
  @caught_up_to <= now < @caught_up_to + 1h
}

// A sealed jar lives an hour for each real one, whether or not the page is open. This returns how
// many it has just lived.
pub fn Terrarium.catch_up(edit self, now: Moment) -> Int {
  if not @jar.is_sealed() { return 0 }
  hours = max(0, (now - @caught_up_to).ms() / 1h.ms())

  // If the clock has been put back, time goes on from its new reading.
  @caught_up_to = min(now, @caught_up_to + 1h * hours)
  lived = min(hours, longest_absence)
  @pass_hours(lived)
  lived
}
