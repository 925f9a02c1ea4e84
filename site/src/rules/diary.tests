import ./recipes { Recipe }

fn days_of(event: Event, diary: Diary) -> List<Int> {
  diary.entries.filter(entry => entry.event == event).map(entry => entry.day)
}

test "a year in an empty jar has its seasons, its milestones and a reminder every 120 days" {
  var jar = Jar(Recipe.empty.world(), 1), diary = Diary {}
  jar.put_lid_on()
  for _ in 0..366 {
    for _ in 0..24 { jar.pass_hour() }
    diary.write_up(jar, [])
  }

  milestones = diary.entries.filter(entry => entry.event is :milestone(_))
  expect milestones == [7, 30, 100, 365].map(day => Entry { day, event: :milestone(day) })

  // A jar starts 40 days into spring, and a season lasts 91 days and a quarter.
  expect Season.all.flat_map(season => days_of(:season(season), diary)) == [325, 52, 143, 234]
  expect days_of(:trouble(:parched), diary) == [1, 121, 241, 361]
  expect days_of(:trouble(:no_plants), diary) == []
}

test "a hatching is noted only if there are more snails than yesterday" {
  (snails, expected) = each((u16(1), 1), (u16(2), 0), (u16(3), 0))
  var diary = Diary { counts: [Census { counts: [24, 3, 18, snails] }] }
  diary.write_up(Jar(Recipe.woodland.world(), 1), [])
  expect days_of(:snail_hatched, diary).size == expected
}

test "a full diary forgets the oldest first" {
  var diary = Diary {}
  for day in 0..200 {
    diary.note(day, :sealed)
    diary.count(Census { counts: [u16(day), 0, 0, 0] })
  }

  expect days_of(:sealed, diary) == List.filled_by(60, i => 140 + i)
  expect diary.counts.map(census => census.count(:moss)) == List.filled_by(180, i => 20 + i)
}
