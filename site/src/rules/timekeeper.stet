// Tells how much real time has passed, by a clock that may be put back and later put right.
import json { Json }
import time

// A clock that's set by hand counts as right if it's this close.
const leeway = 5m

// The clock's reading is saved this often, lid on or off, to tell how far it's later put back.
const reading_interval = 1m

// Real time up to `caught_up_to` has been lived, or has passed with the lid off. The clock was last
// read `spare_time` after that, and had been put back by `clock_lag`. `doubtful_lag` is a lag that
// may or may not have been put right, while the lid was off and the page was closed.
pub type Timekeeper {
  pub readonly caught_up_to: Moment,
  pub readonly spare_time: time.Milliseconds = 0s,
  clock_lag: time.Milliseconds = 0s,
  doubtful_lag: time.Milliseconds = 0s,
}
  claim @spare_time >= 0s and @doubtful_lag >= 0s

pub Timekeeper is Json

pub fn Timekeeper.new(now: Moment) -> Timekeeper { Timekeeper { caught_up_to: now } }

// The real time at the clock's last reading.
fn Timekeeper.last_read(self) -> Moment { @caught_up_to + @spare_time }

// What the real time is taken to be when the clock shows `now`. A clock that has been put back
// keeps its lag, so that time goes on from its new reading. Once it has made up the difference it's
// taken to be right again, and that jump isn't an absence.
pub fn Timekeeper.real_time(self, now: Moment) -> Moment {
  claim result >= @last_read()
  claim if now >= @last_read() { result == now }
  claim result == now or result == @last_read() or result - now <= @clock_lag

  has_made_up_its_lag = @last_read() - now < leeway
  max(@last_read(), if has_made_up_its_lag { now } else { now + @clock_lag })
}

// Reads the clock for a sealed jar, and returns the whole hours that the jar now has to live.
pub fn Timekeeper.read_with_lid_on(edit self, now: Moment) -> Int {
  real_time = @real_time(now)
  unlived = @doubtful_time(now)
  if unlived > 0s { @doubtful_lag = 0s }
  @caught_up_to += unlived

  owed = real_time - @caught_up_to
  hours = owed / 1h
  @caught_up_to += 1h * hours
  @spare_time = owed - 1h * hours
  @clock_lag = real_time - now
  hours
}

// A gap that's as long as the doubtful lag may be that lag's being put right, so this much of the
// time since the last reading isn't lived.
fn Timekeeper.doubtful_time(self, now: Moment) -> Duration {
  claim 0s <= result <= @doubtful_lag

  gap = @real_time(now) - @last_read()
  if @doubtful_lag - gap < leeway { min(gap, @doubtful_lag) } else { 0s }
}

// Reads the clock for an open jar, which lives none of the time that has passed.
pub fn Timekeeper.read_with_lid_off(edit self, now: Moment) {
  real_time = @real_time(now)
  gap = real_time - @last_read()

  // A jump of just the lag is the clock's being put right. A longer one may be only a wait.
  if (gap - @doubtful_lag).abs() < leeway {
    @doubtful_lag = 0s
  } else if now - @last_read() >= leeway {
    @doubtful_lag = max(@doubtful_lag, @clock_lag)
  }

  @caught_up_to = real_time
  @spare_time = 0s
  @clock_lag = real_time - now
}

// Whether a reading now would tell nothing that's worth saving.
pub fn Timekeeper.is_caught_up(self, now: Moment) -> Bool {
  due = min(@caught_up_to + 1h, @last_read() + reading_interval)
  @real_time(now) - now == @clock_lag and @real_time(now) < due
}

// The rest is for the terrarium's claims, in which `before` and `after` are either side of a
// reading.

// Whether a timekeeper that wasn't ahead of the true time still isn't, and its lag is still no more
// than the clock's. That needs a clock that's now right, or at least as far behind as it was.
pub spec fn keeps_true_time(before: Timekeeper, after: Timekeeper, now: Moment) -> Bool {
  every truth: Moment {
    if truth >= max(now, before.last_read()) and (truth == now or truth - now >= before.clock_lag) {
      after.last_read() <= truth and after.clock_lag <= truth - now
    }
  }
}

// Whether a sealed jar has lived each whole hour that it was owed, up to a year, and the part of an
// hour that's left over isn't lost.
pub spec fn pays_what_is_owed(
  hours: Int,
  before: Timekeeper,
  after: Timekeeper,
  now: Moment,
) -> Bool {
  owed = before.real_time(now).micros()
    - before.caught_up_to.micros()
    - before.doubtful_time(now).micros()
  left_over = now.micros() + after.clock_lag.micros() - after.caught_up_to.micros()
  hours == min(owed / micros_an_hour, 8760) and left_over == owed % micros_an_hour
}

// Whether the hours that have just been lived are behind it, so that they can't be lived again.
pub spec fn has_moved_past(hours: Int, before: Timekeeper, after: Timekeeper) -> Bool {
  after.caught_up_to.micros() >= before.caught_up_to.micros() + hours * micros_an_hour
}

// Whether a clock that has never been put back has had nothing taken off.
pub spec fn trusts_a_steady_clock(before: Timekeeper, after: Timekeeper, now: Moment) -> Bool {
  (if now >= before.last_read() { after.clock_lag == 0s and after.last_read() == now })
    and if before.clock_lag == 0s and before.doubtful_lag == 0s { after.doubtful_lag == 0s }
}

// Whether the reading found less than a minute gone, and the lag unchanged.
pub spec fn has_barely_moved(before: Timekeeper, after: Timekeeper) -> Bool {
  after.last_read() - before.last_read() < 1m and after.clock_lag == before.clock_lag
}

const micros_an_hour = 3_600_000_000
