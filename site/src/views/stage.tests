import test_tabs { BrowserTab, TestColor, css, wait }
import ../helpers {
  amounts, phone, days_shown, first_visit, return_to, saved_jar, terrarium_of, to_scale,
  woodland_after,
}
import ../paint/space { lid_lift, mouth_y, place_of }
import ../rules/jar { Jar }
import ../rules/layout { lean, spots }
import ../rules/world { World }

with test_tabs

const picture = css("canvas")

// These two press the canvas at a pixel, one with the mouse and the other with a finger.
fn click_pixel(tab: BrowserTab, x: F64, y: F64) {
  tab.point_at(picture, x, y)
  tab.pointer_down()
  tab.pointer_up()
}

fn tap_pixel(tab: BrowserTab, x: F64, y: F64) {
  tab.finger_down(picture, x, y)
  tab.finger_up()
}

// A finger's tap on a point of the scene, whichever pixel it's drawn at on this screen. Without the
// wait, the presses before and after this would be taken for a double press.
fn tap_in_scene(tab: BrowserTab, point: Point) {
  wait(600ms)
  box = tab.bounding_box(picture)
  camera = Camera { width: box.width, height: box.height }
  pixel = camera.origin() + point * camera.scale()
  tap_pixel(tab, pixel.x, pixel.y)
}

fn brightness(color: TestColor) -> Int { color.r + color.g + color.b }

fn showing(world: World) -> BrowserTab { to_scale(return_to(terrarium_of(Jar(world, 1)))) }

test "dragging turns the jar, and isn't also a tap" {
  tab = to_scale(return_to(woodland_after(3)))
  tab.point_at(picture, 480.0, 547.0)
  tab.pointer_down()
  tab.point_at(picture, 420.0, 547.0)
  tab.point_at(picture, 317.0, 547.0)
  tab.pointer_up()
  tab.point_at(picture, 100.0, 547.0)
  expect saved_jar(tab).setting.turn == 3
  expect tab.count(css("aside")) == 0 and days_shown(tab) == "3"
}

test "dragging from the ground up to the lid doesn't put it on" {
  tab = to_scale(first_visit())
  tab.point_at(picture, 400.0, 547.0)
  tab.pointer_down()
  tab.point_at(picture, 400.0, 100.0)
  tab.pointer_up()
  expect tab.is_visible("Put the lid on")
}

test "whichever way a press wanders, it's a tap only if it stays close" {
  set_time_limit(120s)
  tab = to_scale(first_visit())
  for (x, y) in [(1.0, 0.0), (0.0, 1.0), (-1.0, 0.0), (0.0, -1.0), (0.7, 0.7)] {
    for (distance, cards) in [(15.0, 0), (9.0, 1)] {
      tab.point_at(picture, 400.0, 547.0)
      tab.pointer_down()
      tab.point_at(picture, 400.0 + x * distance, 547.0 + y * distance)
      tab.pointer_up()
      expect tab.count(css("aside")) == cards
    }

    tab.click("Close")
  }
}

test "a touch that's interrupted does nothing more" {
  tab = to_scale(return_to(woodland_after(3)))
  tab.finger_down(picture, 400.0, 547.0)
  tab.cancel_touch()
  tab.point_at(picture, 100.0, 547.0)
  expect saved_jar(tab).setting.turn == 0 and tab.count(css("aside")) == 0
}

test "a finger's tap opens a patch's card, and choosing from it takes another" {
  set_time_limit(120s)
  tab = phone(640, 360)
  tap_pixel(tab, 337.0, 123.0)
  expect amounts(tab) == "2 2 66% 24 3 18 2" and tab.is_disabled("Undo")
  expect tab.has_text(css("aside"), "6 contented springtails")
  tab.tap("Take springtails from here")
  expect amounts(tab) == "2 2 66% 24 3 12 2"
}

test "a finger's tap adds no springtails" {
  set_time_limit(120s)
  (width, height, x, y) = each((640, 360, 320.0, 112.0), (568, 320, 284.0, 105.0))
  tab = phone(width, height)
  tap_pixel(tab, x, y)
  expect amounts(tab) == "2 2 66% 24 3 18 2" and tab.count(css("aside")) == 1
}

test "at any size, no tap on the ground presses what it brings up" {
  set_time_limit(240s)
  (width, height) = each((320, 454), (568, 320), (640, 280), (640, 360), (844, 390))
  tab = phone(width, height)
  before = saved_jar(tab)
  for spot in [0, 8, 11, 14, 17, 37, 40, 43, 46, 49, 52, 55, 58] {
    tap_in_scene(tab, Level { y: ground_y(before.world), turn: 0.0 }.project(place_of(spot)))
    expect saved_jar(tab) == before and tab.count(css("aside")) == 1
    tab.tap("Close")
  }
}

test "at any size, a tap on the lid puts it on, and the next asks and leaves the question open" {
  set_time_limit(240s)
  (width, height) = each((320, 454), (568, 320), (640, 280), (844, 390))
  tab = phone(width, height)
  tap_in_scene(tab, Point { x: 0.0, y: mouth_y - lid_lift })
  for x in [-150.0, 0.0, 150.0] {
    tap_in_scene(tab, Point { x, y: mouth_y + 50.0 })
    expect saved_jar(tab).is_sealed() and tab.is_visible("Lift the lid?")
    tab.tap("Leave it on")
  }
}

test "a slow pinch on the picture doesn't turn the jar" {
  set_time_limit(120s)
  tab = phone(375, 667)
  tab.tap("Put the lid on")
  tab.finger_down(picture, 167.0, 150.0)
  tab.finger_down(picture, 207.0, 150.0, finger: 2)
  for step in 1..=10 {
    tab.finger_move(picture, 167.0 - 4.0 * F64(step), 150.0)
    tab.finger_move(picture, 207.0 + 4.0 * F64(step), 150.0, finger: 2)
  }

  for finger in 1..=2 { tab.finger_up(finger: finger) }
  expect saved_jar(tab).setting.turn == 0
  expect tab.count(css("aside")) == 0 and tab.is_disabled("Undo")
}

fn has_done_nothing(tab: BrowserTab) -> Bool {
  saved_jar(tab).setting.turn == 0 and tab.count(css("aside")) == 0 and tab.is_disabled("Undo")
}

test "wherever and whenever another finger is down, a touch neither turns nor taps until both lift" {
  set_time_limit(240s)
  tab = phone(375, 667)

  // The last is on Undo, which is disabled.
  (other, x, y) =
    each((picture, 20.0, 20.0), (css("h1"), 20.0, 20.0), (css(".stage"), 330.0, 245.0))
  for (is_other_first, does_other_lift) in [(true, false), (false, false), (false, true)] {
    for is_drag in [false, true] {
      if is_other_first { tab.finger_down(other, x, y, finger: 2) }
      tab.finger_down(picture, 187.0, 218.0)
      if not is_other_first { tab.finger_down(other, x, y, finger: 2) }
      if does_other_lift { tab.finger_up(finger: 2) }
      if is_drag { tab.finger_move(picture, 147.0, 218.0) }
      tab.finger_up()
      if not does_other_lift {
        tap_pixel(tab, 187.0, 218.0)
        tab.finger_up(finger: 2)
      }

      expect has_done_nothing(tab)
    }
  }

  tap_pixel(tab, 187.0, 218.0)
  expect tab.count(css("aside")) == 1
}

test "what one finger has dragged stays as one step, whether or not another joins it" {
  set_time_limit(120s)
  tab = phone(375, 667)
  tab.finger_down(picture, 220.0, 150.0)
  tab.finger_move(picture, 140.0, 150.0)
  if each(false, true) {
    tab.finger_down(picture, 250.0, 150.0, finger: 2)
    tab.finger_move(picture, 100.0, 150.0)
    tab.finger_move(picture, 290.0, 150.0, finger: 2)
    tab.finger_up(finger: 2)
  }

  tab.finger_up()
  expect saved_jar(tab).setting.turn == 4
  tab.tap("Undo: turn")
  expect has_done_nothing(tab)
}

test "moss is planted, and drawn, where a turned jar was tapped" {
  tab = showing(World { gravel: 2, soil: 2 })
  for _ in 0..2 { tab.click("Turn left") }
  wait(2s)
  click_pixel(tab, 488.0, 547.0)
  expect tab.is_visible("Dry ground, 0%") and tab.is_visible("Nothing is here.")
  for _ in 0..10 { tab.click("Add water") }
  tab.click("Put moss here")
  wait(1s)
  expect saved_jar(tab).world.patches[7].moss == 240
  mossy = tab.color_at(picture, 488.0, 542.0)
  expect mossy.g > mossy.r

  tab.click("Put snail here")
  expect tab.is_visible("Moist ground, 60%")
  expect tab.is_visible("Here: moss (48% grown), 1 contented snail.")
  tab.click("Take snail from here")
  tab.click("Take moss from here")
  wait(1s)
  bare = tab.color_at(picture, 488.0, 542.0)
  expect bare.r > bare.g
}

test "damp soil is drawn darker, and turns with the jar" {
  var world = World { gravel: 2, soil: 2 }
  for spot in spots.filter(spot => lean(spot, 90) > 0) { world.patches[spot].water = 900 }
  tab = showing(world)
  expect brightness(tab.color_at(picture, 290.0, 547.0))
    > brightness(tab.color_at(picture, 510.0, 547.0)) + 100
  tab.click("Half turn")
  wait(2s)
  expect brightness(tab.color_at(picture, 510.0, 547.0))
    > brightness(tab.color_at(picture, 290.0, 547.0)) + 100
}

test "the glass mists up on the side that has the beads" {
  var world = World { gravel: 2, soil: 2 }
  for pane in 4..=8 { world.beads[pane] = 200 }
  tab = showing(world)
  misted = brightness(tab.color_at(picture, 570.0, 370.0))
  tab.click("Half turn")
  wait(2s)
  expect misted > brightness(tab.color_at(picture, 570.0, 370.0)) + 30
}

test "a sealed jar's patch can be looked at, but not changed" {
  tab = to_scale(first_visit())
  click_pixel(tab, 400.0, 547.0)
  expect tab.is_visible("Put snail here")
  tab.click("Put the lid on")
  expect tab.is_visible("Moist ground, 66%") and not tab.is_visible("Put snail here")
  tab.click("Close")
  expect tab.count(css("aside")) == 0
}

test "tapping the lid puts it on, and tapping it again only asks" {
  tab = to_scale(first_visit())
  click_pixel(tab, 400.0, 100.0)
  click_pixel(tab, 400.0, 160.0)
  tab.click("Leave it on")
  expect saved_jar(tab).is_sealed()
}

test "the arrow keys turn the jar and go from patch to patch" {
  tab = showing(World { soil: 1 })
  for key in ["left", "left", "right", "down", "down", "down", "up"] { tab.press_in(picture, key) }
  tab.click("Put fern here")
  expect saved_jar(tab).setting.turn == 1 and saved_jar(tab).world.patches[1].fern > 0
  tab.press("escape")
  expect tab.count(css("aside")) == 0
}
