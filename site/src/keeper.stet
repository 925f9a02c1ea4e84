// The page's state, and all that a person can do to it. The saved terrarium is the only copy, so
// every tab shows the same jar. Only the steps to undo are a tab's own.
import storage
import widgets/dialog
import widgets/toasts
import ./rules/census { Census }
import ./rules/climate { Shade, Sill }
import ./rules/diary { obituary }
import ./rules/history { History }
import ./rules/jar { keeps_the_lid_on }
import ./rules/recipes { Recipe }
import ./rules/tending { Change }
import ./rules/terrarium { Terrarium }
import ./rules/weather { hours_a_day }

// On top of real time, the jar lives `hours` more at each `tick`.
pub table Pace | label: Str   | meaning: Str                                      | hours: Int | tick: Duration {
  real_time    | "Real time"  | "A day takes a day, as it does while you're away" | 0          | 1h
  watch        | "Watch"      | "An hour a second"                                | 1          | 1s
  time_lapse   | "Time lapse" | "Two days a second"                               | 12         | 250ms
}

// A liking for real time is kept for the next visit, but a time lapse isn't.
live likes_real_time = storage.slot("likes real time", false, shows_notice: false)
var is_time_lapse = false

pub live pace: Pace = if @is_time_lapse {
  :time_lapse
} else if @likes_real_time.value {
  :real_time
} else {
  :watch
}

var first_terrarium = Terrarium(:woodland, new_seed(), Clock.now())
live saved = storage.slot("terrarium", @first_terrarium, shows_notice: false)

pub live jar = @saved.value.jar
pub live census = Census(@jar.world)
pub live diary = @saved.value.diary
pub live record = @saved.value.record
pub live run_in_progress = @saved.value.run_in_progress()
pub live logbook = @saved.value.logbook
pub live is_save_unreadable = @saved.is_unreadable
pub live has_saving_failed = @saved.has_failed

var history = History()
pub live latest_step = @history.latest(@saved.value.jar_id())

fn new_seed() -> u32 { u32(Random.below(1 << 32)) }

// The device may have only just woken, so the jar first lives through any time that it has missed.
fn look_after<R: Owned, E>(deed: pure fn(edit Terrarium) -> R fails E) -> R fails E {
  catch_up()
  save(deed)
}

// Every change but lifting the lid goes through here, as app.stet claims.
fn save<R: Owned, E>(deed: pure fn(edit Terrarium) -> R fails E) -> R fails E {
  @saved.change(it => without_opening(edit it, deed))
}

// These are proved for each deed that's passed, so none can lose a seal, the record or the logbook
// by swapping in another terrarium.
fn without_opening<R: Owned, E>(
  edit terrarium: Terrarium,
  deed: pure fn(edit Terrarium) -> R fails E,
) -> R fails E {
  claim keeps_the_lid_on(old terrarium.jar, terrarium.jar)
  claim terrarium.record >= old terrarium.record
  claim identical(terrarium.logbook, old terrarium.logbook)

  deed(edit terrarium)
}

pub fn tend(change: Change) {
  @history.record(look_after(it => it.tend(change))) catch refusal { toasts.show(refusal.reason) }
}

pub fn move_to(sill: Sill) { @history.record(look_after(it => it.move_to(sill))) }

pub action ask_to_start_over(recipe: Recipe) {
  skip if running

  detail = "This jar and its diary will be gone. Your record and logbook are kept."
  if await dialog.confirm(
    "Start a new jar?",
    detail: detail,
    accept: "Start over",
    is_destructive: true,
  ) {
    start_over(recipe)
  }
}

pub fn start_over(recipe: Recipe) {
  seed = new_seed()
  look_after(it => it.start_over(recipe, seed)) catch refusal { toasts.show(refusal.reason) }
}

// Returns whether the run was planted.
pub fn ask_to_plant_again(number: Int) -> Bool {
  detail = "This jar and its diary will be gone. Your record and logbook are kept."
  is_agreed = await dialog.confirm(
    "Plant run {number} again?",
    detail: detail,
    accept: "Plant it",
    is_destructive: true,
  )

  is_agreed and plant_again(number)
}

pub fn plant_again(number: Int) -> Bool {
  look_after(it => it.plant_again(number)) catch refusal {
    toasts.show(refusal.reason)
    return false
  }

  true
}

pub fn turn(panes: Int) { @history.record(look_after(it => it.turn(panes))) }

// All the turning from one `take_hold` to the next is one step.
pub fn take_hold() { @history.close_drag() }

pub fn drag(panes: Int) { @history.record_drag(look_after(it => it.turn(panes))) }

pub fn shade(choice: Shade) { @history.record(look_after(it => it.shade(choice))) }

pub fn undo() {
  step = @latest_step else return
  look_after(it => it.undo(step)) catch refusal {
    toasts.show(refusal.reason)
    return
  }

  @history.drop_latest()
}

pub fn handle_lid() {
  if @jar.is_sealed() { ask_to_lift_lid() } else { put_lid_on() }
}

fn put_lid_on() {
  now = Clock.now()
  look_after(it => it.put_lid_on(now))
  @is_time_lapse = false
  Window.scroll("html", 0, 0)
}

action ask_to_lift_lid() {
  skip if running

  days = @jar.sealed_days()
  count = days.with_noun("sealed day", "sealed days")
  detail = "Fresh air gets in and you can replant, but the count of {count} goes back to zero."
  if await dialog.confirm(
    "Lift the lid?",
    detail: detail,
    accept: "Lift it",
    decline: "Leave it on",
    is_destructive: true,
  ) {
    lift_lid(days)
  }
}

pub fn lift_lid(days_agreed: Int) {
  catch_up()
  @saved.change(it => it.lift_lid(days_agreed)) catch refusal { toasts.show(refusal.reason) }
}

pub fn set_pace(choice: Pace) {
  @is_time_lapse = choice == :time_lapse
  @likes_real_time.set(choice == :real_time)
}

// Time is hurried along only while someone can see it.
task hurry_time {
  run while @jar.is_sealed() and @pace != :real_time and not ask_to_lift_lid.running
  restart on @pace

  var due = Clock.monotonic()
  loop {
    // A full logbook takes longer to save, so that time comes out of the wait.
    now = Clock.monotonic()
    due = max(due + @pace.tick, now)
    await sleep(due - now)
    if Window.is_visible() { pass_hours(@pace.hours) }
  }
}

fn pass_hours(hours: Int) {
  before = @census
  save(it => it.pass_hours(hours))
  announce_since(before)
}

// An absence and its losses share one notice, which stays for longer if it has more to say.
fn announce_since(before: Census, hours_away: Int = 0) {
  losses = (@run_in_progress?.losses else []).filter(loss => before.count(loss.kind) > 0)
  var news = losses.map(loss => obituary(loss.kind, loss.cause))
  if hours_away >= 2 { news.insert(0, welcome_back(hours_away)) }
  if news.is_empty() { return }
  toasts.show(
    news.join(" "),
    kind: if losses.is_empty() { :info } else { :warning },
    duration: 5s + 5s * news.size,
  )

  // A loss ends a time lapse, so that there's a chance to save what's left.
  if not losses.is_empty() { @is_time_lapse = false }
}

task follow_real_time {
  loop {
    catch_up()
    await sleep(2s)
  }
}

// A damaged save is left as it is until someone changes the new jar.
fn catch_up() {
  now = Clock.now()
  if @is_save_unreadable or @saved.value.is_caught_up(now) { return }
  before = @census
  announce_since(before, hours_away: save(it => it.catch_up(now)))
}

fn welcome_back(hours: Int) -> Text {
  absence = if hours < 48 { "{hours} hours" } else { "{hours / hours_a_day} days" }
  "Welcome back. The jar lived {absence} while you were away."
}
