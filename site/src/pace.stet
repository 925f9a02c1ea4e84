// How fast a sealed jar lives while someone is watching it.
import storage
import ./keeper
import ./questions

// On top of real time, the jar lives `hours` more at each `tick`.
pub table Pace | label: Str   | meaning: Str                                      | hours: Int | tick: Duration {
  real_time    | "Real time"  | "A day takes a day, as it does while you're away" | 0          | 1h
  watch        | "Watch"      | "An hour a second"                                | 1          | 1s
  time_lapse   | "Time lapse" | "Two days a second"                               | 12         | 250ms
}

// A liking for real time is kept for the next visit, but a time lapse isn't.
live likes_real_time = storage.slot("likes real time", false, shows_notice: false)
var is_time_lapse = false

pub live chosen: Pace = if @is_time_lapse {
  :time_lapse
} else if @likes_real_time.value {
  :real_time
} else {
  :watch
}

pub fn choose(pace: Pace) {
  @is_time_lapse = pace == :time_lapse
  @likes_real_time.set(pace == :real_time)
}

pub fn end_time_lapse() { @is_time_lapse = false }

// Time is hurried along only while someone can see it.
task hurry_time {
  run while keeper.jar.is_sealed()
    and @chosen != :real_time
    and not questions.ask_to_lift_lid.running
  restart on @chosen

  var due = Clock.monotonic()
  loop {
    // A full logbook takes longer to save, so that time comes out of the wait.
    now = Clock.monotonic()
    due = max(due + @chosen.tick, now)
    await sleep(due - now)
    if Window.is_visible() { keeper.pass_hours(@chosen.hours) }
  }
}
