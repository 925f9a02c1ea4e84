import json
import test_tabs { BrowserTab, becomes_true, css, role, wait }
import ./helpers { amounts, days_shown, first_visit, return_to, saved_jar, woodland_after }
import ./rules/world { World, room_air }

with test_tabs

test "time starts when the lid goes on, at an hour a second" {
  tab = first_visit()
  wait(3s)
  tab.click("Put the lid on")
  expect tab.has_text(css(".conditions"), "Spring, clear · 10:00")
  wait(13.5s)

  // At night in early spring, the jar is as warm as the room.
  expect tab.texts(css(".conditions")) == ["Spring, clear · 23:00 · 19 °C inside"]
  wait(10s)
  expect days_shown(tab) == "0"
  wait(1s)
  expect days_shown(tab) == "1" and tab.is_visible("day sealed")
}

test "a time lapse runs two days a second, and real time all but stops" {
  tab = return_to(woodland_after(0))
  tab.click("Time lapse")
  wait(3.1s)
  tab.click("Real time")
  wait(5s)
  expect days_shown(tab) == "6" and tab.has_text(css(".conditions"), "10:00")
}

test "real time is remembered, and a time lapse isn't" {
  tab = return_to(woodland_after(0))
  tab.click("Real time")
  tab.reload()
  expect tab.attribute("Real time", "aria-pressed") == "true"
  tab.click("Time lapse")
  tab.reload()
  expect tab.attribute("Watch", "aria-pressed") == "true"
}

test "turning and shading keep the count" {
  tab = return_to(woodland_after(12))
  for control in ["Turn left", "Half turn", "Turn right", "Turn right", "Lace"] {
    tab.click(control)
  }

  tab.reload()
  expect days_shown(tab) == "12"
  expect saved_jar(tab).setting.turn == 9 and tab.attribute("Lace", "aria-pressed") == "true"
}

test "lifting the lid asks first, and then resets the count but not the record" {
  tab = return_to(woodland_after(12))
  tab.click("Time lapse")
  tab.click("Lift the lid")
  wait(2s)
  expect tab.has_text(css("dialog"), "the count of 12 sealed days")
  tab.click("Leave it on")
  expect days_shown(tab) == "12" and not tab.is_visible("Add snail")
  tab.click("Lift the lid")
  tab.click("Lift it")
  expect tab.is_visible("Add snail")
  tab.click("Put the lid on")
  expect days_shown(tab) == "0"
  expect tab.texts(css(".record")) == ["Best with all four kinds alive: 12 days"]
}

test "Escape leaves the lid on, and a yes changes only the air" {
  tab = return_to(woodland_after(40))
  tab.click("Real time")
  before = saved_jar(tab)
  tab.click("Lift the lid")
  tab.press("escape")
  expect saved_jar(tab) == before and before.world.air != room_air
  tab.click("Lift the lid")
  tab.click("Lift it")
  expect saved_jar(tab).world == World { ..before.world, air: room_air }
}

test "the jar lives on between visits, and a reload doesn't count that twice" {
  tab = return_to(woodland_after(2, absence: 75h))
  expect days_shown(tab) == "5"
  expect tab.is_visible("Welcome back. The jar lived 3 days while you were away.")
  tab.reload()
  expect days_shown(tab) == "5"
}

// The clock jumps while a device sleeps, and no timer fires. An older save looks just the same.
fn waking_after(absence: Duration) -> BrowserTab {
  tab = return_to(woodland_after(2))
  tab.click("Real time")
  tab.store(:local, "terrarium", json.encode(woodland_after(2, absence: absence)))
  tab
}

test "shade that's drawn just as the device wakes doesn't darken the days that it slept" {
  tab = waking_after(24h * 40)
  tab.click("Linen")
  wait(3s)
  expect days_shown(tab) == "42"
  expect tab.texts(css(".record")) == ["Best with all four kinds alive: 42 days"]
}

test "a lid that's lifted just as the device wakes doesn't lose the days that it slept" {
  tab = waking_after(24h * 5)
  tab.click("Lift the lid")
  tab.click("Lift it")
  expect days_shown(tab) == "7"
}

data Reading is json.Json { caught_up_to: Moment }

// A test can't set the page's clock, so this moves the save's one time of day the other way.
fn move_clock(tab: BrowserTab, change: Duration) {
  save = tab.stored(:local, "terrarium") else panic("nothing is saved")
  was = json.decode<Reading>(save).caught_up_to
  tab.store(:local, "terrarium", save.replace(json.encode(was), json.encode(was - change)))
  wait(3s)
}

fn hours_sealed(tab: BrowserTab) -> Int? { saved_jar(tab).seal.map(seal => Int(seal.hours)) }

test "a jar that's sealed while the clock is behind doesn't live those days when it's put right" {
  set_time_limit(240s)
  tab = return_to(woodland_after(0, absence: 24h * 200))
  tab.click("Real time")
  move_clock(tab, -24h * 200)
  for control in ["Lift the lid", "Lift it"] { tab.click(control) }
  match each("nothing", "new jar", "plant again", "reload") {
    "new jar" => for control in ["Woodland", "Start over"] { tab.click(control) }
    "plant again" => for control in ["Logbook", "Plant it again: run 1", "Plant it"] {
      tab.click(control)
    }
    "reload" => tab.reload()
    else => {}
  }

  move_clock(tab, 2h)
  tab.click("Put the lid on")
  move_clock(tab, 3h)
  expect hours_sealed(tab) == 3
  wait(15s)
  move_clock(tab, 24h * 200)
  expect hours_sealed(tab) == 3 and days_shown(tab) == "0" and tab.count(css(".toast")) == 0
  move_clock(tab, 24h)
  expect hours_sealed(tab) == 27
}

test "hours with the lid off aren't lived when a clock that was put back after them is put right" {
  set_time_limit(120s)
  tab = return_to(woodland_after(0))
  for control in ["Real time", "Lift the lid", "Lift it"] { tab.click(control) }
  for change in [5h, -24h * 200] { move_clock(tab, change) }
  tab.click("Put the lid on")
  move_clock(tab, 24h * 200)
  expect hours_sealed(tab) == 0
}

// See rules/terrarium.tests for how this was made. Its clock read 13:30, and a tab's starts at
// 9:00.
const wrong_clock_save: [u8] = embed "rules/wrong_clock_save.json"

test "a save that was made with a wrong clock gains no hour as the clock is put right" {
  set_time_limit(120s)
  tab = return_to(woodland_after(0))
  tab.click("Real time")
  tab.store(:local, "terrarium", wrong_clock_save.utf8_lossy().replace("T15:00", "T10:30"))
  tab.reload()
  for (change, hours) in [(30m, 1), (2h, 1), (24h, 1), (24h, 25)] {
    move_clock(tab, change)
    expect hours_sealed(tab) == hours
  }
}

test "an absence is told from two hours up, and in days from 48" {
  set_time_limit(120s)
  (absence, told) = each((1h, ""), (2h, "2 hours"), (47h, "47 hours"), (48h, "2 days"))
  tab = return_to(woodland_after(0, absence: absence))
  if told == "" {
    expect tab.count(css(".toast")) == 0 and hours_sealed(tab) == 1
  } else {
    expect tab.is_visible("Welcome back. The jar lived {told} while you were away.")
  }
}

test "an absence of 400 days counts as 365" {
  set_time_limit(120s)
  tab = return_to(woodland_after(0, absence: 24h * 400))
  expect tab.is_visible(
    "Welcome back. The jar lived 365 days while you were away. The last snail died of stale air."
  )
  expect days_shown(tab) == "365"
  expect tab.texts(css(".record")) == ["Best with all four kinds alive: 314 days"]
}

test "a year away is lived through, and its losses are told" {
  tab = return_to(woodland_after(0, sill: :north, shade: :linen, absence: 24h * 365))
  expect days_shown(tab) == "365"
  expect tab.has_text(css(".toast"), "The last springtail died of stale air.")
  expect tab.has_text(css(".verdict"), "A world needs animals to clear up its fallen leaves.")
}

test "one notice tells of an absence and its losses, in order" {
  tab = return_to(woodland_after(0, sill: :north, shade: :linen, absence: 24h * 110))
  expect tab.count(css(".toast")) == 1
  expect tab.is_visible(
    "Welcome back. The jar lived 110 days while you were away. The last snail died of stale air. "
      + "The last springtail died of stale air. The last fern died of darkness and mold."
  )
}

test "a loss from before an absence isn't told again" {
  tab = return_to(woodland_after(30, sill: :north, shade: :linen, absence: 24h * 30))
  expect tab.is_visible(
    "Welcome back. The jar lived 30 days while you were away. The last springtail died of stale air."
  )
}

test "a hidden tab keeps real time, even in a time lapse" {
  tab = return_to(woodland_after(0))
  tab.click("Time lapse")
  tab.hide()
  wait(30s)
  expect saved_jar(tab).hour == 10
}

test "a loss is announced, and ends the time lapse" {
  set_time_limit(120s)
  tab = return_to(woodland_after(14, sill: :north, shade: :linen))
  expect tab.has_text(css(".verdict"), "The air is going stale.")
  tab.click("Time lapse")
  expect becomes_true(15s, () => tab.attribute("Watch", "aria-pressed") == "true")
  expect tab.has_text(css(".toast"), "The last snail died of stale air.")
}

test "two tabs look after the same jar" {
  set_time_limit(120s)
  (one, other) = (first_visit(), first_visit())
  one.click("Add snail")
  other.click("Add fern")
  expect amounts(one) == "2 2 66% 24 4 18 3"
  other.click("Put the lid on")
  sealed = saved_jar(one).world
  one.click("Time lapse")
  wait(2.1s)
  expect days_shown(one) == "4" and days_shown(other) == "4"
  expect saved_jar(other).world.carbon() == sealed.carbon()
}

test "a press that's under way as another tab seals the jar doesn't open it" {
  set_time_limit(120s)
  (one, other) = (first_visit(), first_visit())
  one.hover("Add gravel")
  one.pointer_down()
  other.click("Put the lid on")
  one.pointer_up()
  expect saved_jar(one).is_sealed() and saved_jar(one).world.gravel == 2
}

test "a yes to a new jar doesn't throw away one that another tab has since sealed" {
  tab = first_visit()
  tab.click("Snail bog")
  tab.store(:local, "terrarium", json.encode(woodland_after(10)))
  tab.click("Start over")
  expect days_shown(tab) == "10"
  expect tab.is_visible("Lift the lid first.")
}

test "a yes to lifting the lid doesn't give up more days than the question named" {
  tab = return_to(woodland_after(0))
  tab.click("Lift the lid")
  tab.store(:local, "terrarium", json.encode(woodland_after(10)))
  expect tab.has_text(css("dialog"), "the count of 0 sealed days")
  tab.click("Lift it")
  expect days_shown(tab) == "10"
  expect tab.is_visible("The count has gone up since you were asked, so the lid is still on.")

  tab.click("Lift the lid")
  expect tab.has_text(css("dialog"), "the count of 10 sealed days")
  tab.click("Lift it")
  expect not saved_jar(tab).is_sealed()
}

test "a damaged save gives a new jar, and says so" {
  tab = first_visit()
  tab.store(:local, "terrarium", `{"jar":7}`)
  tab.reload()

  // The clock's reading isn't saved over it.
  tab.hide()
  wait(70s)
  tab.show()
  expect amounts(tab) == "2 2 66% 24 3 18 2"
  expect tab.has_text(css(".alert"), "couldn't be read")
}

test "the jar still runs if it can't be saved, and says so" {
  tab = first_visit()
  tab.set_storage_full(true)
  tab.click("Put the lid on")
  tab.click("Time lapse")
  wait(2.1s)
  expect days_shown(tab) == "4"
  expect tab.has_text(css(".alert"), "isn't saving")
}
