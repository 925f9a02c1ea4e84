expect [0, 100, 190, 280, 365].map(season_on) == [:spring, :summer, :autumn, :winter, :spring]
expect (sun_height(0), sun_height(12), sun_height(23)) == (0, 100, 0)

test "seven in the evening is light in summer and dark in winter" {
  expect sun_height(100 * 24 + 19) > 0
  expect sun_height(280 * 24 + 19) == 0
}

test "snow and heatwaves keep to their seasons" (day: u16, seed: u32) {
  weather = weather_on(day, seed)
  expect weather != :snow or season_on(day) == :winter
  expect weather != :heatwave or season_on(day) == :summer
}
