// The seasons and the weather outside the window. Day 0 is in the middle of spring.
import ./dice { Dice }
import ./layout { facing }

pub const hours_a_day = 24
pub const days_a_year = 365

// The weather comes in spells of this many days.
const spell_days = 3

pub table Season | label: Str {
  spring         | "Spring"
  summer         | "Summer"
  autumn         | "Autumn"
  winter         | "Winter"
}

// `sunshine` is the percentage of the direct sun that gets through, and `warmth` is what the
// weather adds to a room, in tenths of a degree.
pub table Weather | label: Str | sunshine: Int | warmth: Int {
  clear           | "clear"    | 100           | 0
  cloudy          | "cloudy"   | 45            | -5
  rain            | "rain"     | 15            | -10
  snow            | "snow"     | 25            | -25
  heatwave        | "heatwave" | 115           | 35
}

// The year as a circle, in which each season takes 90 degrees.
fn year_angle(day: Int) -> Int { (day + 40).floor_mod(days_a_year) * 360 / days_a_year }

pub fn season_on(day: Int) -> Season { Season.all[year_angle(day) / 90] }

// This is 100 at midsummer and -100 at midwinter.
pub fn summeriness(day: Int) -> Int { facing(year_angle(day), 135) }

// A new jar always gets a fine start.
pub fn weather_on(day: Int, seed: u32) -> Weather {
  if day < spell_days { return :clear }
  var dice = Dice(~seed, day / spell_days)
  forecast(season_on(day), dice.below(10))
}

table forecast(season: Season, roll: Int) -> Weather {
  :summer | 0..=1 => :heatwave
  :winter | 0..=2 => :snow
  :autumn | 0..=2 => :rain
  :spring | 0..=1 => :rain
  _       | 3..=4 => :cloudy
  _       | _     => :clear
}

// The minutes from sunrise to noon, and from noon to sunset.
pub fn half_daylight(day: Int) -> Int { 370 + summeriness(day) }

// This is 100 at noon, and 0 from sunset to sunrise.
pub fn sun_height(hour: Int) -> Int {
  from_noon = (hour % hours_a_day - 12) * 60
  half = half_daylight(hour / hours_a_day)
  max(0, 100 - 100 * from_noon * from_noon / (half * half))
}
