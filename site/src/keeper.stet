// The saved terrarium, and each way of changing it. The save is the only copy, so every tab shows
// the same jar. Only the steps to undo are a tab's own.
import storage
import ./notices { announce, attempt }
import ./pace
import ./rules/census { Census }
import ./rules/climate { Shade, Sill }
import ./rules/history { History }
import ./rules/jar { keeps_the_lid_on }
import ./rules/recipes { Recipe }
import ./rules/tending { Change }
import ./rules/terrarium { Terrarium }

var first_terrarium = Terrarium(:woodland, new_seed(), Clock.now())
live saved = storage.slot("terrarium", @first_terrarium, shows_notice: false)

pub live jar = @saved.value.jar
pub live census = Census(@jar.world)
pub live diary = @saved.value.diary
pub live record = @saved.value.record
pub live run_in_progress = @saved.value.run_in_progress()
pub live logbook = @saved.value.logbook
pub live is_save_unreadable = @saved.is_unreadable
pub live has_saving_failed = @saved.has_failed

var history = History()
pub live latest_step = @history.latest(@saved.value.jar_id())

fn new_seed() -> u32 { u32(Random.below(1 << 32)) }

// The device may have only just woken, so the jar first lives through any time that it has missed.
fn look_after<R: Owned, E>(deed: pure fn(edit Terrarium) -> R fails E) -> R fails E {
  catch_up()
  save(deed)
}

// Every change but lifting the lid goes through here, as app.stet claims.
fn save<R: Owned, E>(deed: pure fn(edit Terrarium) -> R fails E) -> R fails E {
  @saved.change(it => without_opening(edit it, deed))
}

// These are proved for each deed that's passed, so none can lose a seal, the record or the logbook
// by swapping in another terrarium.
fn without_opening<R: Owned, E>(
  edit terrarium: Terrarium,
  deed: pure fn(edit Terrarium) -> R fails E,
) -> R fails E {
  claim keeps_the_lid_on(old terrarium.jar, terrarium.jar)
  claim terrarium.record >= old terrarium.record
  claim identical(terrarium.logbook, old terrarium.logbook)

  deed(edit terrarium)
}

pub fn tend(change: Change) {
  attempt(() => @history.record(look_after(it => it.tend(change))))
}

pub fn move_to(sill: Sill) { @history.record(look_after(it => it.move_to(sill))) }

pub fn start_over(recipe: Recipe) {
  seed = new_seed()
  attempt(() => look_after(it => it.start_over(recipe, seed)))
}

// Returns whether the run was planted.
pub fn plant_again(number: Int) -> Bool { attempt(() => look_after(it => it.plant_again(number))) }

pub fn turn(panes: Int) { @history.record(look_after(it => it.turn(panes))) }

// All the turning from one `take_hold` to the next is one step.
pub fn take_hold() { @history.close_drag() }

pub fn drag(panes: Int) { @history.record_drag(look_after(it => it.turn(panes))) }

pub fn shade(choice: Shade) { @history.record(look_after(it => it.shade(choice))) }

pub fn undo() {
  step = @latest_step else return
  if attempt(() => look_after(it => it.undo(step))) { @history.drop_latest() }
}

pub fn put_lid_on() {
  now = Clock.now()
  look_after(it => it.put_lid_on(now))
  pace.end_time_lapse()
  Window.scroll("html", 0, 0)
}

pub fn lift_lid(days_agreed: Int) {
  catch_up()
  attempt(() => @saved.change(it => it.lift_lid(days_agreed)))
}

pub fn pass_hours(hours: Int) {
  before = @census
  save(it => it.pass_hours(hours))
  announce_since(before)
}

task follow_real_time {
  loop {
    catch_up()
    await sleep(2s)
  }
}

// A damaged save is left as it is until someone changes the new jar.
fn catch_up() {
  now = Clock.now()
  if @is_save_unreadable or @saved.value.is_caught_up(now) { return }
  before = @census
  announce_since(before, hours_away: save(it => it.catch_up(now)))
}

fn announce_since(before: Census, hours_away: Int = 0) {
  losses = (@run_in_progress?.losses else []).filter(loss => before.count(loss.kind) > 0)
  announce(losses, hours_away)

  // A loss ends a time lapse, so that there's a chance to save what's left.
  if not losses.is_empty() { pace.end_time_lapse() }
}
