// These read the clock through a terrarium, as the page does.
import ./helpers { sealed, woodland }
import ./terrarium { Terrarium }

test "parts of an hour add up from one visit to the next" {
  var terrarium = sealed()
  start = Clock.now()
  expect [50m, 70m, 110m, 49h].map(gap => terrarium.catch_up(start + gap)) == [0, 1, 0, 48]
  expect terrarium.jar.sealed_days() == 2
}

test "time spent with the lid off isn't counted as sealed" {
  var terrarium = woodland()
  terrarium.put_lid_on(Clock.now() + 100h)
  expect terrarium.catch_up(Clock.now() + 101h) == 1
}

test "a clock that jumps far ahead and back costs a year, and then time goes on" {
  var terrarium = sealed()
  start = Clock.now()
  expect [900_000h, 0h, 2h].map(gap => terrarium.catch_up(start + gap)) == [8760, 0, 2]
  expect terrarium.diary.counts.size == 180 and terrarium.diary.entries.size <= 60
}

test "a clock that's put back and then right again adds no time" {
  var terrarium = sealed()
  start = Clock.now()
  wrong_by = each(48h, 200_000h)
  expect [48h, 48h - wrong_by, 48h].map(gap => terrarium.catch_up(start + gap)) == [48, 0, 0]
  expect terrarium.jar.sealed_days() == 2
}

type Visit { minutes_later: u8, is_clock_wrong: Bool }
type Visits = List<Visit> where it.size <= 12

test "however often its clock falls behind, a jar ends up having lived the true time" (
  visits: Visits,
  minutes_behind: u16,
) {
  var terrarium = sealed(recipe: :empty), minutes = 0, lived = 0
  start = Clock.now()
  for visit in visits {
    minutes += visit.minutes_later
    error = if visit.is_clock_wrong { Int(minutes_behind) } else { 0 }
    lived += terrarium.catch_up(start + 1m * (minutes - error))
    expect if error == 0 { lived == minutes / 60 } else { lived <= minutes / 60 }
  }
}

test "a clock that stays wrong loses time or invents it, lid lifted or not" {
  var terrarium = sealed(recipe: :empty)
  back = Clock.now() - 24h * 30
  expect terrarium.catch_up(back) == 0
  if each(false, true) {
    terrarium.lift_lid(0)
    terrarium.put_lid_on(back)
  }

  // Both jumps count as ten days, though the second may be a part of the correction.
  expect terrarium.catch_up(back + 24h * each(40, 10)) == 240
}

test "a clock that's put right by hand can be a few minutes short" {
  var terrarium = sealed(recipe: :empty)
  start = Clock.now()
  expect [-4800h, -4m, 1h].map(gap => terrarium.catch_up(start + gap)) == [0, 0, 1]
}

// Its clock was put back a day with the lid off, and was next read `wait` later, to put the lid on.
fn sealed_while_behind(wait: Duration) -> (Terrarium, Moment) {
  var terrarium = Terrarium(:empty, 1, Clock.now())
  back = Clock.now() - 24h
  _ = terrarium.catch_up(back)
  terrarium.put_lid_on(back + wait)
  (terrarium, back + wait)
}

test "however long the lid was off while the clock was behind, putting it right adds no hour" {
  (sealed_jar, now) = sealed_while_behind(each(0s, 2h, 23h, 25h, 4800h))
  var terrarium = sealed_jar
  expect [3h, 27h, 75h].map(gap => terrarium.catch_up(now + gap)) == [3, 0, 48]
}

test "a clock that's seen to be put right with the lid off takes nothing from the next absence" {
  (sealed_jar, now) = sealed_while_behind(24h + 10s)
  var terrarium = sealed_jar
  expect terrarium.catch_up(now + 72h) == 72
}

test "one that may have been put right unseen can go back and forth again, and adds no hour" {
  (sealed_jar, now) = sealed_while_behind(30h)
  var terrarium = sealed_jar
  expect [-12h, 0h, 2h].map(gap => terrarium.catch_up(now + gap)) == [0, 0, 2]
}

// The page wrote this while the clock's four fields were the terrarium's own. With the lid off, the
// clock was put back a day. The jar was sealed after 30 hours away, and half an hour later the
// clock was put back two more hours, to 13:30.
const wrong_clock_save: [u8] = embed "wrong_clock_save.json"

test "a save that was made with a wrong clock is written back just as it was" {
  expect json.encode(json.decode<Terrarium>(wrong_clock_save)) == wrong_clock_save.utf8_lossy()
}

test "a save whose spare time or doubtful lag is below zero is refused" {
  field = each(`"spare_time":`, `"doubtful_lag":`)
  save = wrong_clock_save.utf8_lossy()
  expect json.try_decode<Terrarium>(save) is not none
  expect json.try_decode<Terrarium>(save.replace(field, "{field}-")) is none
}

// Lifts the lid, and does one of the things that can be done before it goes on again.
type Opening = just_look | new_jar | plant_again | reload

fn open(edit terrarium: Terrarium, opening: Opening) {
  terrarium.lift_lid(terrarium.jar.sealed_days())
  match opening {
    :just_look => {}
    :new_jar => terrarium.start_over(:empty, 2)
    :plant_again => if terrarium.logbook.runs.first()?.number is some(number) {
      terrarium.plant_again(number)
    }
    :reload => terrarium = json.decode<Terrarium>(json.encode(terrarium))
  }
}

type Setback = Int where 10 <= it <= 300_000
type Spell { minutes: u8, opening: Opening?, is_clock_behind: Bool }
type Spells = List<Spell> where it.size <= 10

test "whatever is done while its clock is behind, a jar on an open page lives as with a true one" (
  spells: Spells,
  setback: Setback,
) {
  var jolted = sealed(recipe: :empty), steady = sealed(recipe: :empty), now = Clock.now()
  jolted.pass_hours(24)
  steady.pass_hours(24)
  for spell in spells {
    error = if spell.is_clock_behind { 1m * setback } else { 0s }
    _ = jolted.catch_up(now - error)
    if spell.opening is some(opening) {
      open(edit jolted, opening)
      open(edit steady, opening)
    } else {
      jolted.put_lid_on(now - error)
      steady.put_lid_on(now)
    }

    for _ in 0..spell.minutes {
      now += 1m
      if not jolted.is_caught_up(now - error) { _ = jolted.catch_up(now - error) }
      _ = steady.catch_up(now)
    }

    expect (jolted.jar.hour, jolted.jar.seal) == (steady.jar.hour, steady.jar.seal)
  }

  expect jolted.catch_up(now) == 0
  expect jolted.catch_up(now + 3h) == steady.catch_up(now + 3h)
}
