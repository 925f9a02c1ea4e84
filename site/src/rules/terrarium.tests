import ./helpers { finish_run, seal_for, sealed, woodland }

fn story(terrarium: Terrarium) -> List<Text> {
  terrarium.diary.entries.map(entry => entry.in_words())
}

test "nothing is added or removed until the lid has been lifted" (change: Change) {
  var terrarium = sealed()
  expect terrarium.tend(change) fails Refusal.lid_on
  expect terrarium == sealed()
}

test "the record outlasts an opening and a new jar" {
  var terrarium = sealed()
  terrarium.pass_hours(8 * 24)
  terrarium.lift_lid(8)
  terrarium.tend(:add(:snail, none))
  terrarium.lift_lid(0)
  expect story(terrarium).count(line => line == "The lid came off after 8 sealed days.") == 1
  expect story(terrarium).has("7 days without being opened!")
  terrarium.start_over(:empty, 2)
  expect terrarium.record == 8 and story(terrarium) == []
}

test "the record stops on the day that a kind dies out" {
  var terrarium = woodland(sill: :north, shade: :linen)
  seal_for(edit terrarium, 40 * 24)
  loss = terrarium.diary.entries.first_where(entry => entry.event is :died_out(_))
    else panic("nothing died out")
  expect loss.in_words() == "The last snail died of stale air."
  expect terrarium.record == loss.day - 1
  expect story(terrarium).count(line => line == "It's too dark.") == 1
}

test "the diary has a loss even if the lid comes off before the day is out" {
  var terrarium = woodland(sill: :north, shade: :linen)
  terrarium.put_lid_on(Clock.now())
  while terrarium.jar.world.population(:snail) > 0 { terrarium.pass_hours(1) }
  terrarium.lift_lid(21)
  expect story(terrarium).reversed()[..2]
    == ["The lid came off after 21 sealed days.", "The last snail died of stale air."]
}

test "the diary says nothing of ground that's too dry for the snails" {
  var terrarium = woodland(sill: :north)
  for _ in 0..3 { terrarium.tend(:remove(:water, none)) }
  seal_for(edit terrarium, 240)
  expect terrarium.diary.entries.reversed().map(entry => "{entry.day}: {entry.in_words()}") == [
    "9: The last snail died of thirst.",
    "7: 7 days without being opened!",
    "0: The lid went on.",
  ]
}

test "however often the lid comes off, the diary tells of each season and loss once" {
  // Summer comes at hour 1,248, and the springtails die of thirst at hour 1,260.
  var dry = Terrarium(:empty, 1, Clock.now())
  for change in [Change.add(:soil, none), :add(:springtails, none)] { dry.tend(change) }
  var terrarium = json.decode<Terrarium>(json.encode(dry).replace(`"hour":10`, `"hour":1200`))

  stretch = each(4..=72)
  while terrarium.jar.hour < 1280 { finish_run(edit terrarium, stretch) }

  news = terrarium.diary.entries.filter(entry => entry.event is :season(_) | :died_out(_))
  expect news.map(entry => entry.in_words())
    == ["Summer came.", "The last springtail died of thirst."]
}

type Hours = Int where 0 <= it <= 30
type Minutes = Int where -200 <= it <= 2000

type Deed =
  | seal
  | lift
  | tend(Change)
  | turn(i8)
  | shade(Shade)
  | move_to(Sill)
  | start_over(Recipe)
  | hurry(Hours)
  | stay_away(Minutes)

type Deeds = List<Deed> where it.size <= 16

test "whatever its keeper does, a terrarium counts as a stopwatch would, and can be saved" (
  deeds: Deeds,
) {
  var terrarium = sealed(), now = Clock.now()
  var is_sealed = true, hours = 0, spare_minutes = 0, minutes_put_back = 0, minutes_in_doubt = 0
  var days_of_runs = List<Int>()
  for deed in deeds {
    match deed {
      :seal => terrarium.put_lid_on(now)
      :lift => terrarium.lift_lid(hours / 24)
      :tend(change) => terrarium.tend(change) catch refusal {
        expect (refusal == :lid_on) == is_sealed
      }
      :turn(panes) => terrarium.turn(panes)
      :shade(shade) => terrarium.shade(shade)
      :move_to(sill) => terrarium.move_to(sill)
      :start_over(recipe) => if is_sealed {
        expect terrarium.start_over(recipe, 2) fails Refusal.lid_on
      } else {
        terrarium.start_over(recipe, 2)
      }
      :hurry(more) => {
        terrarium.pass_hours(more)
        hours += more
      }
      :stay_away(minutes) => {
        now += 1m * minutes
        _ = terrarium.catch_up(now)
        made_up = if minutes < 0 or minutes > minutes_put_back - 5 {
          min(minutes, minutes_put_back)
        } else {
          0
        }

        minutes_put_back -= made_up
        var passed = minutes - made_up
        if is_sealed and passed > max(0, minutes_in_doubt - 5) {
          passed = max(0, passed - replace(edit minutes_in_doubt, 0))
        } else if not is_sealed and (passed - minutes_in_doubt).abs() < 5 {
          minutes_in_doubt = 0
        } else if not is_sealed and passed >= 5 {
          minutes_in_doubt = max(minutes_in_doubt, made_up)
        }

        spare_minutes += passed
        hours += spare_minutes / 60
        spare_minutes %= 60
      }
    }

    if deed == :seal and not is_sealed and minutes_in_doubt < 5 { minutes_in_doubt = 0 }
    if deed == :seal { is_sealed = true }
    if deed == :lift and is_sealed and hours >= 24 { days_of_runs.insert(0, hours / 24) }
    if deed == :lift { is_sealed = false }
    if not is_sealed {
      hours = 0
      spare_minutes = 0
    }

    expect terrarium.jar.is_sealed() == is_sealed and terrarium.jar.sealed_days() == hours / 24
    expect terrarium.logbook.runs.map(run => run.days) == days_of_runs
    expect terrarium.run_in_progress().map(run => (run.number, run.days))
      == if is_sealed { some((days_of_runs.size + 1, hours / 24)) } else { none }
  }

  expect json.decode<Terrarium>(json.encode(terrarium)) == terrarium
}
