// The view through the window, which shows the hour, the season and the weather.
import browser
import math { pi }
import ../rules/climate { Sill }
import ../rules/jar { Jar }
import ../rules/weather { Season, Weather, half_daylight, season_on, weather_on }
import ./brush { Color, Pen, Scatter, blend, disc, glow, outline, oval, ramp }
import ./motion { Motion }

const night = Color(0x1a2550)

// `daylight` goes from 0 to 1. `arc` is -1 at sunrise, 0 at noon and 1 at sunset.
pub data Sky {
  daylight: F64,
  arc: F64,
  sunniness: F64,
  weather: Weather,
  season: Season,
  seconds: F64,
}

pub fn Sky.new(jar: Jar, motion: Motion) -> Sky {
  arc = (motion.hour - 12.0) * 60.0 / F64(half_daylight(jar.day()))
  Sky {
    daylight: ramp(arc.abs(), 1.25, 0.75),
    arc,
    sunniness: motion.sunniness,
    weather: weather_on(jar.day(), jar.seed),
    season: season_on(jar.day()),
    seconds: motion.seconds,
  }
}

fn Sky.lit(self, color: Color) -> Text { night.toward(color, 0.25 + 0.75 * @daylight).css() }

pub fn Sky.paint(self, pen: Pen, sill: Sill) {
  @paint_air(pen)
  @paint_moon_and_stars(pen)
  if sill.sun > 0 { @paint_sun(pen, sill) }
  @paint_clouds(pen)
  @paint_hills(pen, sill)
  if @weather is :rain | :snow { @paint_downfall(pen) }
}

fn Sky.paint_air(self, pen: Pen) {
  dusk = ramp((@arc.abs() - 0.95).abs(), 0.35, 0.0)
  zenith = Color(0x9aa9b5).toward(Color(0x6fb4e0), @sunniness)
  horizon = if @weather == :heatwave { Color(0xffe9b0) } else { Color(0xe4f1ee) }
  colors = [
    Color(0x0d1433).toward(zenith, @daylight).css(),
    Color(0x32407a).toward(horizon, @daylight).toward(Color(0xffa66b), dusk * 0.85).css(),
  ]
  pen.fill_style = blend(pen, (0.0, -680.0), (0.0, -220.0), [colors[0], colors[1]])
  pen.fill_rect(-400, -1000, 800, 1000)
}

fn Sky.paint_moon_and_stars(self, pen: Pen) {
  shine = (1.0 - @daylight) * @sunniness
  if shine == 0.0 { return }
  pale = Color(0xfff8dc)
  var scatter = Scatter("stars")
  for i in 0..90 {
    (x, y) = (scatter.between(-340.0, 340.0), scatter.between(-900.0, -260.0))
    disc(
      pen,
      x,
      y,
      scatter.between(0.7, 1.7),
      pale.css(alpha: shine * (0.7 + 0.3 * (@seconds + F64(i)).sin())),
    )
  }

  glow(pen, 262.0, -530.0, 80.0, 80.0, pale, 0.3 * shine)
  disc(pen, 262.0, -530.0, 22.0, pale.css(alpha: shine))
}

fn Sky.paint_sun(self, pen: Pen, sill: Sill) {
  x = if sill == :south { @arc * 380.0 } else { F64(sill.sun_bearing) * 3.7 + @arc * 70.0 }
  y = -220.0 - 370.0 * (@arc * pi / 2.0).cos()
  shine = @daylight * @sunniness
  glow(pen, x, y, 190.0, 190.0, Color(0xfff0b8), 0.75 * shine)
  disc(pen, x, y, 30.0, Color(0xfffbe6).css(alpha: shine))
}

fn Sky.paint_clouds(self, pen: Pen) {
  color = night.toward(Color(0xffffff), 0.2 + 0.8 * @daylight)
  var scatter = Scatter("clouds")
  for i in 0..14 {
    alpha = if i < 5 { 0.8 } else { 1.0 - @sunniness }
    if alpha < 0.01 { break }
    x = (scatter.between(0.0, 1000.0) + @seconds * scatter.between(3.0, 8.0)) % 1000.0 - 500.0
    (y, size) = (scatter.between(-680.0, -340.0), scatter.between(70.0, 130.0))
    glow(pen, x, y, size, size * 0.2, color, alpha)
    glow(pen, x + size * 0.15, y - size * 0.12, size * 0.5, size * 0.22, color, alpha)
  }
}

// The colors of the fields and of the trees.
table colors_of(season: Season) -> (Color, Color) {
  :spring => (Color(0x9cc48a), Color(0xf3c6d3))
  :summer => (Color(0xb3c276), Color(0x5f9668))
  :autumn => (Color(0xc9b077), Color(0xd9823f))
  :winter => (Color(0xf0f5f8), Color(0xb4c4cc))
}

// Each sill looks out on its own hills.
fn Sky.paint_hills(self, pen: Pen, sill: Sill) {
  (field, leaves) = colors_of(@season)
  haze = Color(0xb9d3dc)
  var scatter = Scatter("hills", number: Int(sill))
  for nearness in [0.15, 0.55, 1.0] {
    (base, phase) = (-290.0 + 135.0 * nearness, scatter.between(0.0, 900.0))
    pen.begin_path()
    pen.move_to(-360, 0)
    for x in -360..=360 by 20 { pen.line_to(x, base + rise(F64(x) + phase)) }
    pen.line_to(360, 0)
    pen.fill_style = @lit(haze.toward(field, nearness))
    pen.fill()

    for side in [-1.0, 1.0, -1.0, 1.0] {
      x = side * scatter.between(235.0, 335.0)
      size = (5.0 + 17.0 * nearness) * scatter.between(0.7, 1.1)
      @paint_tree(pen, x, base + rise(x + phase) + size * 0.5, size, haze.toward(leaves, nearness))
    }
  }
}

fn rise(x: F64) -> F64 { 24.0 * (x / 130.0).sin() + 8.0 * (x / 53.0).sin() }

fn Sky.paint_tree(self, pen: Pen, x: F64, y: F64, size: F64, leaves: Color) {
  pen.fill_style = @lit(leaves.toward(Color(0x4a3a30), 0.6))
  pen.fill_rect(x - size * 0.09, y - size * 1.2, size * 0.18, size * 1.2)
  oval(pen, x, y - size * 1.3, size * 1.1, size * 0.65, @lit(leaves.toward(night, 0.08)))
  disc(pen, x - size * 0.1, y - size * 1.75, size * 0.75, @lit(leaves))
}

fn Sky.paint_downfall(self, pen: Pen) {
  speed = if @weather == :snow { 45.0 } else { 600.0 }
  var scatter = Scatter("downfall")
  for _ in 0..110 {
    x = scatter.between(-340.0, 340.0)
    y = (scatter.between(0.0, 800.0) + @seconds * speed * scatter.between(0.7, 1.2)) % 800.0 - 880.0
    if @weather == :snow {
      disc(pen, x + 8.0 * (y / 40.0).sin(), y, 2.4, "rgb(255 255 255 / 0.9)")
    } else {
      oval(pen, x, y, 0.7, 11.0, "rgb(235 245 255 / 0.55)", angle: 0.08)
    }
  }
}
