import ./layout { pane_count }

fn coolest_pane(setting: Setting, hour: Int) -> Int? {
  climate = Climate(setting, hour, 0)
  List.filled_by(pane_count, pane => pane).min_by(pane => climate.glass_warmth(pane))
}

fn light_in_a_day(setting: Setting) -> Int {
  List.filled_by(24, hour => Climate(setting, hour, 0).light_at(0)).sum()
}

test "the coolest glass is across from the sun, and turning the jar moves it" {
  // The morning sun is at -65 degrees, across from 115. The window's chill pulls that toward 90.
  expect coolest_pane(Setting { sill: :east }, 9) == 6
  expect coolest_pane(Setting { sill: :east, turn: 12 }, 9) == 18
  expect coolest_pane(Setting { sill: :east, turn: 2 }, 9) == 4
  expect coolest_pane(Setting { sill: :south }, 12) == 12
}

test "an afternoon in the west mirrors a morning in the east" {
  // The sun is at 65 degrees, across from 245. The window's chill pulls that toward 270.
  expect coolest_pane(Setting { sill: :west }, 15) == 17
}

test "with no sun on the north sill, the glass by the window is coolest all day" {
  expect coolest_pane(Setting { sill: :north }, each(0..24)) == 0
}

test "a turned pane is as warm as the one whose place it took" (
  setting: Setting,
  hour: u16,
  pane: Pane,
) {
  unturned = Climate(Setting { ..setting, turn: 0 }, hour, 1)
  expect Climate(setting, hour, 1).glass_warmth(pane)
    == unturned.glass_warmth((pane + setting.turn) % pane_count)
}

test "at night it's dark, and the glass by the window is coolest" (sill: Sill) {
  expect Climate(Setting { sill }, 0, 0).light_at(0) == 0
  expect coolest_pane(Setting { sill }, 0) == 0
}

test "the sills get brighter from north to south" {
  expect Sill.all.sorted_by(sill => light_in_a_day(Setting { sill }))
    == [:north, :east, :west, :south]
}

test "thicker shade is darker and cooler" (sill: Sill) {
  [bare, lace, linen] = Shade.all.map(shade => Climate(Setting { sill, shade }, 12, 0))
    else panic("there are three shades")
  expect bare.light_at(0) > lace.light_at(0) > linen.light_at(0)
  expect bare.air_warmth() > lace.air_warmth() > linen.air_warmth()
}
