// The light and warmth that reach the jar. They're all that gets through the glass.
//
// Warmth is in tenths of a degree Celsius, and light is a percentage of the full noon sun.
import ./layout { Pane, Spot, degrees_per_pane, facing, lean }
import ./weather { hours_a_day, summeriness, sun_height, weather_on }

// A sill gets `skylight` all day, and up to `sun` more around its `sunniest_hour`, when the sun is
// at `sun_bearing`.
pub table Sill | label: Str | skylight: Int | sun: Int | sunniest_hour: Int | sun_bearing: Int {
  north        | "North"    | 24            | 0        | 12                 | 0
  east         | "East"     | 30            | 50       | 9                  | -65
  south        | "South"    | 34            | 80       | 12                 | 0
  west         | "West"     | 30            | 75       | 15                 | 65
}

// `passes` is the percentage of the light that gets through.
pub table Shade | label: Str | passes: Int {
  bare          | "None"     | 100
  lace          | "Lace"     | 60
  linen         | "Linen"    | 25
}

// `turn` is how many panes the jar has been turned clockwise.
pub data Setting { sill: Sill = :east, shade: Shade = :bare, turn: Pane = 0 }

const room_warmth = 190

// The window cools the side of the jar that's nearest to it by this much.
const window_chill = 8

// One hour's conditions. The bearings are the jar's own, so turning the jar changes them.
pub data Climate { room: Int, skylight: Int, sun: Int, sun_bearing: Int, window_bearing: Int }

pub fn Climate.new(setting: Setting, hour: Int, seed: u32) -> Climate {
  (sill, day) = (setting.sill, hour / hours_a_day)
  weather = weather_on(day, seed)
  daylight = sun_height(hour) * (80 + summeriness(day) / 5) * setting.shade.passes / 10_000
  hours_late = hour % hours_a_day - sill.sunniest_hour
  squareness = max(0, 100 - 4 * hours_late * hours_late)
  window_bearing = -setting.turn * degrees_per_pane

  Climate {
    room: room_warmth + summeriness(day) * 3 / 10 + weather.warmth,
    skylight: sill.skylight * daylight / 100,
    sun: sill.sun * daylight * squareness * weather.sunshine / 1_000_000,
    sun_bearing: window_bearing + sill.sun_bearing + 10 * hours_late,
    window_bearing,
  }
}

// The jar is a little greenhouse, so the sun makes its air warmer than the room's.
pub fn Climate.air_warmth(self) -> Int { @room + @skylight / 2 + @sun * 2 }

pub fn Climate.light_at(self, spot: Spot) -> Int {
  @skylight + @sun * (200 + lean(spot, @sun_bearing)) / 300
}

pub fn Climate.warmth_at(self, spot: Spot) -> Int {
  @air_warmth() + @sun * lean(spot, @sun_bearing) / 200
}

// The glass is cooler than the air inside, and coolest away from the sun and near the window.
pub fn Climate.glass_warmth(self, pane: Pane) -> Int {
  bearing = pane * degrees_per_pane
  sunned = @sun * (100 + facing(bearing, @sun_bearing))
  chilled = window_chill * (100 + facing(bearing, @window_bearing))
  @room + (sunned - chilled) / 100
}
