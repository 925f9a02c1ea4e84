import json
import ./climate { Shade, Sill }
import ./jar { Jar }
import ./recipes { Recipe }
import ./run { Tally }
import ./terrarium { Terrarium }

fn woodland(sill: Sill, shade: Shade) -> Terrarium {
  var terrarium = Terrarium(:woodland, 1, Clock.now())
  terrarium.move_to(sill)
  terrarium.shade(shade)
  terrarium
}

fn seal_for(edit terrarium: Terrarium, hours: Int) {
  terrarium.put_lid_on(Clock.now())
  terrarium.pass_hours(hours)
}

fn finish_run(edit terrarium: Terrarium, hours: Int) {
  seal_for(edit terrarium, hours)
  terrarium.lift_lid(hours / 24)
}

fn numbers(logbook: Logbook) -> List<Int> { logbook.runs.map(run => run.number) }

type Days = Int where 0 <= it <= 3

test "the logbook has the eight latest of all that lasted a day, and the first of the best" (
  runs: List<(Days, Days)>,
  quiet_spell: Bool,
) {
  var logbook = Logbook {}, scores = List<Int>()
  blank = Run(0, Jar(Recipe.empty.world(), 1))
  for (days, score) in runs + List.filled(if quiet_spell { 10 } else { 0 }, (1, 0)) + runs {
    logbook.file(Run { ..blank, number: logbook.next_number(), days, full_days: score })
    if days > 0 { scores.push(score) }

    best = scores.find(scores.max() else 0).map(index => index + 1)
    all = List.filled_by(scores.size, index => scores.size - index)
    expect numbers(logbook)
      == all.filter(number => all[..min(8, all.size)].has(number) or number == best)
    expect logbook.best() == best
  }
}

test "a run reads the same whether it's watched, hurried or lived during an absence" {
  var away = woodland(:north, :linen)
  start = Clock.now()
  away.put_lid_on(start)
  var watched = copy away, hurried = copy away
  expect away.catch_up(start + 24h * 110) == 2640
  for _ in 0..2640 { watched.pass_hours(1) }
  for _ in 0..220 {
    hurried.pass_hours(12)
    hurried = json.decode<Terrarium>(json.encode(hurried))
  }

  expect away.run_in_progress()?.losses.size == 3
  expect watched.run_in_progress() == away.run_in_progress()
  expect hurried.run_in_progress() == away.run_in_progress()
}

test "a run is filed as it stood, and outlasts a new jar" {
  var terrarium = woodland(:north, :linen)
  seal_for(edit terrarium, 513)
  run = terrarium.run_in_progress() else panic("the lid is on")
  expect run.number == 1 and terrarium.logbook.best() is none
  terrarium.lift_lid(21)
  terrarium.lift_lid(0)
  terrarium.start_over(:bog, 2)
  expect terrarium.logbook.runs == [run] and terrarium.run_in_progress() is none
}

test "a save whose births and deaths don't add up is refused" {
  var terrarium = woodland(:north, :linen)
  seal_for(edit terrarium, 513)
  saved = json.encode(terrarium)
  expect json.try_decode<Terrarium>(saved) is not none
  expect json.try_decode<Terrarium>(saved.replace(`"born":7`, `"born":8`)) is none
}

// The last build wrote this. It's the woodland on North under Linen, after 30 sealed days.
const older_save: [u8] = embed "older_save.json"

test "an older save keeps its record and diary, and its run is logged from then on" {
  var terrarium = json.decode<Terrarium>(older_save)
  expect terrarium.record == 21 and terrarium.diary.entries.size == 6
  terrarium.pass_hours(30 * 24)
  terrarium.lift_lid(60)
  [run] = terrarium.logbook.runs else panic("there's one run")
  expect run.number == 1 and run.start == :unknown(30) and run.days == 60 and run.full_days is none
  expect run.losses.map(loss => (loss.kind, loss.day)) == [(:springtails, 53)]
  expect run.tally(:springtail).at_start == 17 and run.tally(:springtail).alive() == 0
  expect run.tally(:snail) == Tally { at_start: 0 }

  losses = terrarium.diary.entries.filter(entry => entry.event is :died_out(_))
  expect losses.map(entry => "{entry.day}: {entry.in_words()}")
    == ["22: The last snail died.", "53: The last springtail died of stale air."]
}

test "an older save that still has all four kinds has had them all along" {
  var terrarium = woodland(:north, :linen)
  seal_for(edit terrarium, 10 * 24)
  terrarium = json.decode<Terrarium>(json.encode(terrarium).replace(`"run":`, `"unheard_of":`))
  more_hours = each(0, 20 * 24)
  terrarium.pass_hours(more_hours)
  terrarium.lift_lid(30)
  [run] = terrarium.logbook.runs else panic("there's one run")
  expect run.start == :unknown(10) and run.full_days == terrarium.record
}
