import ./helpers { one_of_each, woodland }
import ./recipes { Recipe }

fn run_of(take jar: Jar, hours: Int) -> Run {
  var run = Run(1, jar)
  jar.put_lid_on()
  for _ in 0..hours {
    news = jar.pass_hour()
    run.log_hour(jar, news)
  }

  run
}

fn losses_of(run: Run) -> List<Text> {
  run.losses.map(loss => "{loss.kind.name} {loss.cause.in_words()} on day {loss.day}")
}

test "the woodland on North under Linen loses its snails to stale air" {
  run = run_of(woodland(sill: :north, shade: :linen).jar, 513)
  expect run.days == 21 and run.full_days == 21
  expect losses_of(run) == ["snails died of stale air on day 22"]
  expect run.tally(:snail) == Tally { at_start: 2, born: 0, died: [0, 0, 0, 2, 0] }
  expect run.tally(:springtail) == Tally { at_start: 18, born: 7 }
}

test "on South with no shade, it loses them to heat" {
  run = run_of(woodland(sill: :south, shade: :bare).jar, 2115)
  expect run.days == 88 and run.full_days == 88
  expect losses_of(run) == ["snails died of heat on day 89"]
  expect run.tally(:snail) == Tally { at_start: 2, born: 3, died: [0, 0, 5, 0, 0] }
}

test "a plant can die of several things" {
  expect losses_of(run_of(woodland(sill: :north, shade: :linen).jar, 2640)) == [
    "snails died of stale air on day 22",
    "springtails died of stale air on day 53",
    "ferns died of darkness and mold on day 107",
  ]
}

test "a jar with no water loses everything" {
  run = run_of(one_of_each().jar, 30 * 24)
  expect losses_of(run) == [
    "springtails died of thirst on day 3",
    "snails died of thirst on day 9",
    "moss died of dry soil on day 22",
    "ferns died of dry soil on day 27",
  ]
  expect run.tally(:springtail) == Tally { at_start: 6, died: [0, 6, 0, 0, 0] }
  expect run.days == 30 and run.full_days == 2
}

test "a loss in a day's last hour is that day's, and that day doesn't count" {
  (hour, day, full_days) = each((1, 1, 0), (24, 1, 0), (25, 2, 1), (48, 2, 1))
  var world = World { soil: 1 }
  world.patches[0].moss = 240
  world.patches[0].fern = 1000
  world.welcome(:snail, 0, 260)
  world.welcome(:springtail, 0, 20)
  world.animals[1].thirst = 60 - hour
  run = run_of(Jar(world, 1), 72)
  expect losses_of(run) == ["springtails died of thirst on day {day}"]
  expect run.full_days == full_days
}

test "a kind that was never there isn't lost, and all four last no days" {
  run = run_of(Jar(Recipe.bog.world(), 1), 72)
  expect run.losses == [] and run.days == 3 and run.full_days == 0
}

expect Tally { at_start: 9, born: 1200, died: [1, 0, 3, 0, 1100] }.in_words()
  == "1,200 born, 1 died of hunger, 3 of heat and 1,100 of old age"
