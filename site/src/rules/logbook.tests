import json
import ./census { Census }
import ./climate { Shade, Sill }
import ./helpers { finish_run, one_of_each, seal_for, woodland }
import ./jar { Jar }
import ./kind { Kind }
import ./recipes { Recipe }
import ./refusal { Refusal }
import ./run { Tally }
import ./tending { Change }
import ./terrarium { Terrarium }

fn numbers(logbook: Logbook) -> List<Int> { logbook.runs.map(run => run.number) }

type Days = Int where 0 <= it <= 3

test "the logbook has the eight latest of all that lasted a day, and the first of the best" (
  runs: List<(Days, Days)>,
  quiet_spell: Bool,
) {
  var logbook = Logbook {}, scores = List<Int>()
  blank = Run(0, Jar(Recipe.empty.world(), 1))
  for (days, score) in runs + List.filled(if quiet_spell { 10 } else { 0 }, (1, 0)) + runs {
    logbook.file(Run { ..blank, number: logbook.next_number(), days, full_days: score })
    if days > 0 { scores.push(score) }

    best = scores.find(scores.max() else 0).map(index => index + 1)
    all = List.filled_by(scores.size, index => scores.size - index)
    expect numbers(logbook)
      == all.filter(number => all[..min(8, all.size)].has(number) or number == best)
    expect logbook.best() == best
  }
}

test "a run reads the same whether it's watched, hurried or lived during an absence" {
  var away = woodland(sill: :north, shade: :linen)
  start = Clock.now()
  away.put_lid_on(start)
  var watched = copy away, hurried = copy away
  expect away.catch_up(start + 24h * 110) == 2640
  for _ in 0..2640 { watched.pass_hours(1) }
  for _ in 0..220 {
    hurried.pass_hours(12)
    hurried = json.decode<Terrarium>(json.encode(hurried))
  }

  expect away.run_in_progress()?.losses.size == 3
  expect watched.run_in_progress() == away.run_in_progress()
  expect hurried.run_in_progress() == away.run_in_progress()
}

type Spoons = Int where 0 <= it <= 17

test "a run's losses are those that an hourly count sees, and its days are the record's" (
  seed: u32,
  sill: Sill,
  shade: Shade,
  spoons: Spoons,
) {
  set_time_limit(120s)
  var terrarium = one_of_each(seed: seed)
  for _ in 0..spoons { terrarium.tend(:add(:water, none)) }
  terrarium.move_to(sill)
  terrarium.shade(shade)
  terrarium.put_lid_on(Clock.now())

  var seen = List<(Kind, Int)>()
  for hour in 0..40 * 24 {
    before = Census(terrarium.jar.world)
    terrarium.pass_hours(1)
    for kind in Census(terrarium.jar.world).lost_since(before) { seen.push((kind, hour / 24 + 1)) }
  }

  run = terrarium.run_in_progress() else panic("the lid is on")
  expect run.losses.size == seen.size and run.losses.all(loss => seen.has((loss.kind, loss.day)))
  expect run.losses.map(loss => loss.day) == seen.map(((_, day)) => day)
  expect run.full_days == terrarium.record
}

test "a run is filed as it stood, and outlasts a new jar" {
  var terrarium = woodland(sill: :north, shade: :linen)
  seal_for(edit terrarium, 513)
  run = terrarium.run_in_progress() else panic("the lid is on")
  expect run.number == 1 and terrarium.logbook.best() is none
  terrarium.lift_lid(21)
  terrarium.lift_lid(0)
  terrarium.start_over(:bog, 2)
  expect terrarium.logbook.runs == [run] and terrarium.run_in_progress() is none
}

// The woodland's first run is on North under Linen, and its second on South with no shade.
fn after_two_runs() -> Terrarium {
  var terrarium = woodland(sill: :north, shade: :linen)
  finish_run(edit terrarium, 513)
  first = copy terrarium.logbook.runs[0]
  terrarium.plant_again(1)
  terrarium.move_to(:south)
  terrarium.shade(:bare)
  seal_for(edit terrarium, 2115)
  expect terrarium.logbook.best() == 1
  terrarium.lift_lid(88)
  expect terrarium.logbook.runs[1] == first and terrarium.logbook.best() == 2
  terrarium
}

test "a run that's planted again starts as it did, and ends as it did" {
  fresh = woodland(sill: :north, shade: :linen)
  var terrarium = copy fresh
  seal_for(edit terrarium, 513)
  first = copy terrarium
  terrarium.lift_lid(21)
  terrarium.plant_again(1)
  expect terrarium.jar == fresh.jar and terrarium.diary == fresh.diary and terrarium.record == 21

  seal_for(edit terrarium, 513)
  expect terrarium.jar.seal.map(seal => (seal.water, seal.carbon)) == (40_560, 35_820)
  expect terrarium.jar == first.jar and terrarium.diary == first.diary
  expect terrarium.run_in_progress() == first.run_in_progress().map(run => Run { ..run, number: 2 })
}

type Care { hours: u8, turn: i8, shade: Shade }
type Cares = List<Care> where it.size <= 4

fn look_after(edit terrarium: Terrarium, cares: [Care]) -> Jar {
  seal_for(edit terrarium, 24)
  for care in cares {
    terrarium.turn(care.turn)
    terrarium.shade(care.shade)
    terrarium.pass_hours(care.hours)
  }

  jar = copy terrarium.jar
  terrarium.lift_lid(jar.sealed_days())
  jar
}

test "any run that's planted again, and turned and shaded alike, lives the same life" (
  seed: u32,
  sill: Sill,
  earlier: Cares,
  changes: List<Change>,
  cares: Cares,
) {
  set_time_limit(120s)

  // An earlier run leaves the jar with a date, a turn and a history of its own.
  var terrarium = Terrarium(:woodland, seed, Clock.now())
  _ = look_after(edit terrarium, earlier)
  terrarium.move_to(sill)
  for change in changes {
    terrarium.tend(change) catch _ { continue }
  }

  first = look_after(edit terrarium, cares)
  terrarium.start_over(:bog, ~seed)
  terrarium = json.decode<Terrarium>(json.encode(terrarium))
  terrarium.plant_again(2)
  expect look_after(edit terrarium, cares) == first
  expect terrarium.logbook.runs[0] == Run { ..terrarium.logbook.runs[1], number: 3 }
}

test "nine short runs push out all but the best, and one of 23 hours isn't kept" {
  var terrarium = after_two_runs()
  second = copy terrarium.logbook.runs[0]
  expect second.full_days == 88 and second.losses.map(loss => loss.day) == [89]
  for _ in 0..9 {
    terrarium.start_over(:woodland, 1)
    finish_run(edit terrarium, 24)
  }

  full = copy terrarium.logbook
  expect numbers(full) == [11, 10, 9, 8, 7, 6, 5, 4, 2] and full.best() == 2
  finish_run(edit terrarium, 23)
  expect terrarium.logbook == full
  expect terrarium.plant_again(3) fails Refusal.run_gone
  terrarium.put_lid_on(Clock.now())
  expect terrarium.run_in_progress()?.number == 12
  expect terrarium.plant_again(2) fails Refusal.lid_on
}

test "a save whose births and deaths don't add up is refused" {
  var terrarium = woodland(sill: :north, shade: :linen)
  seal_for(edit terrarium, 513)
  saved = json.encode(terrarium)
  expect json.try_decode<Terrarium>(saved) is not none
  expect json.try_decode<Terrarium>(saved.replace(`"born":7`, `"born":8`)) is none
}

// The page wrote this before there was a logbook. It's the woodland on North under Linen, after 30
// sealed days.
const older_save: [u8] = embed "older_save.json"

test "an older save keeps its record and diary, and its run is logged from then on" {
  var terrarium = json.decode<Terrarium>(older_save)
  expect terrarium.record == 21 and terrarium.diary.entries.size == 6
  terrarium.pass_hours(30 * 24)
  terrarium.lift_lid(60)
  [run] = terrarium.logbook.runs else panic("there's one run")
  expect run.number == 1 and run.start == :unknown(30) and run.days == 60 and run.full_days is none
  expect run.losses.map(loss => (loss.kind, loss.day)) == [(:springtails, 53)]
  expect run.tally(:springtail).at_start == 17 and run.tally(:springtail).alive() == 0
  expect run.tally(:snail) == Tally { at_start: 0 }
  expect terrarium.plant_again(1) fails Refusal.start_unknown

  losses = terrarium.diary.entries.filter(entry => entry.event is :died_out(_))
  expect losses.map(entry => "{entry.day}: {entry.in_words()}")
    == ["22: The last snail died.", "53: The last springtail died of stale air."]
}

test "an older save that still has all four kinds has had them all along" {
  var terrarium = woodland(sill: :north, shade: :linen)
  seal_for(edit terrarium, 10 * 24)
  terrarium = json.decode<Terrarium>(json.encode(terrarium).replace(`"run":`, `"unheard_of":`))
  more_hours = each(0, 20 * 24)
  terrarium.pass_hours(more_hours)
  terrarium.lift_lid(30)
  [run] = terrarium.logbook.runs else panic("there's one run")
  expect run.start == :unknown(10) and run.full_days == terrarium.record
}
