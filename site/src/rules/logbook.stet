// The finished runs that are worth keeping: the latest few, and the best.
import ./run { Run }

const latest_kept = 8

// The newest comes first.
pub data Logbook { runs: List<Run> = [] }

// The latest run is always kept, so no number is used twice.
pub fn Logbook.next_number(self) -> Int { (@runs.first()?.number else 0) + 1 }

pub fn Logbook.find(self, number: Int) -> read Run? {
  @runs.first_where(run => run.number == number)
}

// The number of the run in which all four kinds lasted longest, or of the earliest on a tie.
pub fn Logbook.best(self) -> Int? {
  claim (result is none) == @runs.is_empty()
  claim if result is some(number) {
    any run in @runs { run.number == number and is_best(run, @runs) }
  }

  @runs.max_by(run => (run.full_days else 0, -run.number))?.number
}

spec fn is_best(run: Run, runs: [Run]) -> Bool {
  every other in runs {
    (run.full_days else 0) > (other.full_days else 0)
      or ((run.full_days else 0) == (other.full_days else 0) and run.number <= other.number)
  }
}

// A run that didn't last a day is dropped.
pub fn Logbook.file(edit self, run: Run) {
  spec all = [run] + old @runs
  claim if run.days == 0 { identical(self, old self) } else { @runs.first() == run }
  claim every kept in @runs { all.has(kept) }

  // Filing a run never costs one of the eight latest, nor the best.
  claim every earlier in old @runs {
    if earlier.number > run.number - 8 or is_best(earlier, all) { @runs.has(earlier) }
  }

  if run.days == 0 { return }
  @runs.insert(0, run)
  best = @best()
  @runs.retain(kept => kept.number > run.number - latest_kept or kept.number == best)
}
