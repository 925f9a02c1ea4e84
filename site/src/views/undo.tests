import json
import test_tabs { BrowserTab, becomes_true, css, wait }
import ../helpers {
  amounts, days_shown, first_visit, fresh_woodland, return_to, saved_jar, to_scale, woodland_after,
}
import ../rules/climate { Setting }
import ../rules/jar { Jar }
import ../rules/recipes { Recipe }

with test_tabs

const button = css(".undo")

fn is_fresh(tab: BrowserTab) -> Bool { saved_jar(tab) == Jar(Recipe.woodland.world(), 1) }

fn has_nothing_to_undo(tab: BrowserTab) -> Bool {
  tab.name_of(button) == "Undo" and tab.is_disabled(button)
}

test "a snail that's removed by mistake is put back" {
  tab = fresh_woodland()
  expect has_nothing_to_undo(tab)
  tab.click("Remove snail")
  expect not is_fresh(tab)
  tab.click("Undo: remove snail")
  expect is_fresh(tab) and has_nothing_to_undo(tab)
}

test "Ctrl+Z and Cmd+Z go back a step at a time, and then do nothing" {
  set_time_limit(120s)
  tab = fresh_woodland()
  keys = each("ctrl+z", "meta+z")
  for control in ["Remove soil", "South", "Lace", "Add springtails"] { tab.click(control) }
  for other_keys in ["z", "ctrl+shift+z"] { tab.press(other_keys) }
  expect amounts(tab) == "2 1 94% 24 3 24 2"
  for (shown, setting) in [
    ("2 1 94% 24 3 18 2", Setting { sill: :south, shade: :lace }),
    ("2 1 94% 24 3 18 2", Setting { sill: :south }),
    ("2 1 94% 24 3 18 2", Setting {}),
    ("2 2 66% 24 3 18 2", Setting {}),
    ("2 2 66% 24 3 18 2", Setting {}),
  ] {
    tab.press(keys)
    expect amounts(tab) == shown and saved_jar(tab).setting == setting
  }

  expect is_fresh(tab) and has_nothing_to_undo(tab) and tab.count(css(".toast")) == 0
}

test "the keys do nothing while a question or the logbook is open" {
  set_time_limit(240s)
  tab = fresh_woodland()
  opener = each("Woodland", "Lift the lid", "Logbook")
  if opener == "Lift the lid" { tab.click("Put the lid on") }
  tab.click("Half turn")
  tab.click(opener)
  tab.press("ctrl+z")
  expect saved_jar(tab).setting.turn == 12
  tab.press("escape")
  tab.press("ctrl+z")
  expect saved_jar(tab).setting.turn == 0
}

test "the keys do nothing in a logbook whose focused button another tab has taken away" {
  var terrarium = woodland_after(1)
  terrarium.lift_lid(1)
  tab = return_to(terrarium)
  for control in ["Half turn", "Logbook"] { tab.click(control) }
  tab.focus("Plant it again: run 1")
  terrarium.turn(12)
  terrarium.put_lid_on(Clock.now())
  tab.store(:local, "terrarium", json.encode(terrarium))
  expect becomes_true(5s, () => tab.count(css("dialog:focus-within")) == 0)
  tab.press("ctrl+z")
  expect saved_jar(tab).setting.turn == 12
  tab.click("Close the logbook")
  tab.press("ctrl+z")
  expect saved_jar(tab).setting.turn == 0
}

test "the keys work after the control that had the focus has gone" {
  tab = fresh_woodland()
  tab.press_in(css("canvas"), "down")
  for control in ["Put snail here", "Close"] { tab.click(control) }
  tab.press("ctrl+z")
  expect is_fresh(tab)
}

test "the button names each step in turn, even one that was made on a patch" {
  tab = fresh_woodland()
  tab.press_in(css("canvas"), "down")
  for control in ["Put snail here", "West", "Lace", "Turn right"] { tab.click(control) }
  for step in ["turn", "change shade", "change sill", "add snail"] { tab.click("Undo: {step}") }
  expect is_fresh(tab) and has_nothing_to_undo(tab)
}

test "ten steps can be undone, and no more" {
  set_time_limit(120s)
  tab = fresh_woodland()
  for _ in 0..12 { tab.click("Add moss") }
  expect amounts(tab) == "2 2 66% 36 3 18 2"
  for _ in 0..10 { tab.click("Undo: add moss") }
  expect amounts(tab) == "2 2 66% 26 3 18 2" and has_nothing_to_undo(tab)
}

test "a step that's refused, or that changes nothing, doesn't count" {
  tab = fresh_woodland()
  for control in ["Add gravel", "Add gravel", "Add gravel", "East", "None"] { tab.click(control) }
  expect saved_jar(tab).world.gravel == 4
  tab.click("Undo: add gravel")
  expect saved_jar(tab).world.gravel == 3
  tab.click("Undo: add gravel")
  expect is_fresh(tab) and has_nothing_to_undo(tab)
}

// Drags across the ground of a picture that's `to_scale`, where a pane is about 54 wide.
fn drag_through(tab: BrowserTab, stops: [F64]) {
  tab.point_at(css("canvas"), 480.0, 547.0)
  tab.pointer_down()
  for x in stops { tab.point_at(css("canvas"), x, 547.0) }
  tab.pointer_up()
}

test "one whole drag is one turn, and so is each arrow key" {
  set_time_limit(120s)
  tab = to_scale(fresh_woodland())
  drag_through(tab, [420.0, 370.0, 317.0])
  for _ in 0..2 { tab.press_in(css("canvas"), "left") }
  for turn in [5, 4, 3] {
    expect saved_jar(tab).setting.turn == turn
    tab.click("Undo: turn")
  }

  expect is_fresh(tab) and has_nothing_to_undo(tab)
}

test "two drags are two turns, and one that ends where it began is none" {
  set_time_limit(120s)
  tab = to_scale(fresh_woodland())
  drag_through(tab, [420.0, 370.0])
  drag_through(tab, [420.0])
  drag_through(tab, [370.0, 480.0])
  for turn in [3, 2] {
    expect saved_jar(tab).setting.turn == turn
    tab.click("Undo: turn")
  }

  expect is_fresh(tab) and has_nothing_to_undo(tab)
}

test "a key splits a drag in two, an interrupted drag is one turn, and a reload leaves no steps" {
  set_time_limit(120s)
  tab = to_scale(fresh_woodland())
  tab.click("Lace")
  tab.finger_down(css("canvas"), 480.0, 547.0)
  tab.finger_move(css("canvas"), 420.0, 547.0)
  tab.press_in(css("canvas"), "left")
  tab.finger_move(css("canvas"), 317.0, 547.0)
  tab.cancel_touch()
  for turn in [4, 2, 1] {
    expect saved_jar(tab).setting.turn == turn
    tab.click("Undo: turn")
  }

  expect tab.name_of(button) == "Undo: change shade"
  tab.reload()
  expect has_nothing_to_undo(tab)
}

test "a turn and a shade are undone with the lid still on" {
  tab = fresh_woodland()
  for control in ["Put the lid on", "Real time", "Linen", "Half turn"] { tab.click(control) }
  tab.click("Undo: turn")
  expect saved_jar(tab).setting == Setting { shade: :linen }
  tab.click("Undo: change shade")
  expect saved_jar(tab).setting == Setting {} and saved_jar(tab).is_sealed()
}

test "a new jar leaves nothing to undo, unless the answer is no" {
  tab = fresh_woodland()
  for control in ["Add fern", "Snail bog", "Start over"] { tab.click(control) }
  expect has_nothing_to_undo(tab)
  bog = saved_jar(tab)
  for control in ["Add fern", "Woodland", "Cancel", "Undo: add fern"] { tab.click(control) }
  expect saved_jar(tab) == bog and has_nothing_to_undo(tab)
}

test "planting a run again leaves nothing to undo, in any tab" {
  set_time_limit(120s)
  var terrarium = woodland_after(1)
  terrarium.lift_lid(1)
  (one, other) = (return_to(terrarium), first_visit())
  one.click("Add fern")
  other.click("Lace")
  for control in ["Logbook", "Plant it again: run 1", "Plant it"] { one.click(control) }
  expect is_fresh(one) and has_nothing_to_undo(one) and has_nothing_to_undo(other)
}

test "a sealed jar's snail isn't put back, nor is its life rewound once it's opened" {
  set_time_limit(120s)
  tab = fresh_woodland()
  for control in ["Remove snail", "Put the lid on", "Real time"] { tab.click(control) }
  sealed = tab.stored(:local, "terrarium")
  tab.click("Undo: remove snail")
  expect tab.is_visible("That can't be undone while the lid is on.")
  expect tab.stored(:local, "terrarium") == sealed

  tab.click("Time lapse")
  wait(1.1s)
  for control in ["Lift the lid", "Lift it"] { tab.click(control) }
  opened = tab.stored(:local, "terrarium")
  tab.click("Undo: remove snail")
  expect tab.is_visible("That can't be undone, because the jar has lived on since then.")
  expect tab.stored(:local, "terrarium") == opened and tab.name_of(button) == "Undo: remove snail"
}

test "shade that's undone just as the device wakes still darkens the days that it slept" {
  tab = return_to(woodland_after(2))
  for control in ["Real time", "Linen"] { tab.click(control) }
  var slept = woodland_after(2, absence: 24h * 10)
  slept.shade(:linen)
  tab.store(:local, "terrarium", json.encode(slept))
  tab.click("Undo: change shade")
  slept.pass_hours(240)
  slept.shade(:bare)
  expect days_shown(tab) == "12" and saved_jar(tab) == slept.jar
}

test "one tab's Undo never erases another's work" {
  set_time_limit(120s)
  (one, other) = (fresh_woodland(), first_visit())
  one.click("Remove snail")
  other.click("Add fern")
  one.click("Undo: remove snail")
  expect one.is_visible(
    "That can't be undone, because the jar has since been changed in another tab."
  )
  expect amounts(one) == "2 2 66% 24 4 18 1"

  other.click("Undo: add fern")
  other.click("South")
  one.click("Undo: remove snail")
  expect amounts(other) == "2 2 66% 24 3 18 2" and saved_jar(other).setting.sill == :south
}

test "at any size, Undo is big enough, on the screen and uncovered, however far the page is scrolled" {
  set_time_limit(240s)
  tab = fresh_woodland()
  tab.click("Remove springtails")
  tab.press_in(css("canvas"), "down")
  for (width, height) in [(1366, 650), (844, 390), (667, 375), (568, 320), (390, 700), (320, 568)] {
    tab.resize(width, height)
    for control in ["Woodland", "Turn right"] {
      tab.focus(control)
      box = tab.bounding_box(button)
      expect box.width >= 44.0 and box.x >= 0.0 and box.x + box.width <= F64(width)
      expect box.height >= 44.0 and box.y >= 0.0 and box.y + box.height <= F64(height)
      expect not tab.bounding_boxes(css("aside, footer, #stage-help")).any(it => it.overlaps(box))
      expect not tab.overflows_horizontally(button)
    }
  }
}
