import ./layout { pane_count }

fn coolest_pane(setting: Setting, hour: Int) -> Int? {
  climate = Climate(setting, hour, 0)
  List.filled_by(pane_count, pane => pane).min_by(pane => climate.glass_warmth(pane))
}

fn light_in_a_day(setting: Setting) -> Int {
  List.filled_by(24, hour => Climate(setting, hour, 0).light_at(0)).sum()
}

test "the coolest glass is across from the sun, and turning the jar moves it" {
  // The morning sun is at -65 degrees, across from 115. The window's chill pulls that toward 90.
  expect coolest_pane(Setting { sill: :east }, 9) == 6
  expect coolest_pane(Setting { sill: :east, turn: 12 }, 9) == 18
  expect coolest_pane(Setting { sill: :east, turn: 2 }, 9) == 4
  expect coolest_pane(Setting { sill: :south }, 12) == 12
}

test "at night it's dark, and the glass by the window is coolest" (sill: Sill) {
  expect Climate(Setting { sill }, 0, 0).light_at(0) == 0
  expect coolest_pane(Setting { sill }, 0) == 0
}

test "the sills get brighter from north to south" {
  expect Sill.all.sorted_by(sill => light_in_a_day(Setting { sill }))
    == [:north, :east, :west, :south]
}

test "thicker shade is darker and cooler" (sill: Sill) {
  [bare, lace, linen] = Shade.all.map(shade => Climate(Setting { sill, shade }, 12, 0))
    else panic("there are three shades")
  expect bare.light_at(0) > lace.light_at(0) > linen.light_at(0)
  expect bare.air_warmth() > lace.air_warmth() > linen.air_warmth()
}
