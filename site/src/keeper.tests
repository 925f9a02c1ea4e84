import json
import test_tabs { BrowserTab, css, wait }
import ./helpers {
  amounts, days_shown, first_visit, hours_sealed, return_to, saved_jar, woodland_after,
}

with test_tabs

test "turning and shading keep the count" {
  tab = return_to(woodland_after(12))
  for control in ["Turn left", "Half turn", "Turn right", "Turn right", "Lace"] {
    tab.click(control)
  }

  tab.reload()
  expect days_shown(tab) == "12"
  expect saved_jar(tab).setting.turn == 9 and tab.attribute("Lace", "aria-pressed") == "true"
}

test "the jar lives on between visits, and a reload doesn't count that twice" {
  tab = return_to(woodland_after(2, absence: 75h))
  expect days_shown(tab) == "5"
  expect tab.is_visible("Welcome back. The jar lived 3 days while you were away.")
  tab.reload()
  expect days_shown(tab) == "5"
}

// The clock jumps while a device sleeps, and no timer fires. An older save looks just the same.
fn waking_after(absence: Duration) -> BrowserTab {
  tab = return_to(woodland_after(2))
  tab.click("Real time")
  tab.store(:local, "terrarium", json.encode(woodland_after(2, absence: absence)))
  tab
}

test "shade that's drawn just as the device wakes doesn't darken the days that it slept" {
  tab = waking_after(24h * 40)
  tab.click("Linen")
  wait(3s)
  expect days_shown(tab) == "42"
  expect tab.texts(css(".record")) == ["Best with all four kinds alive: 42 days"]
}

test "a lid that's lifted just as the device wakes doesn't lose the days that it slept" {
  tab = waking_after(24h * 5)
  tab.click("Lift the lid")
  tab.click("Lift it")
  expect days_shown(tab) == "7"
}

data Reading is json.Json { caught_up_to: Moment }

// A test can't set the page's clock, so this moves the save's one time of day the other way.
fn move_clock(tab: BrowserTab, change: Duration) {
  save = tab.stored(:local, "terrarium") else panic("nothing is saved")
  was = json.decode<Reading>(save).caught_up_to
  tab.store(:local, "terrarium", save.replace(json.encode(was), json.encode(was - change)))
  wait(3s)
}

test "a jar that's sealed while the clock is behind doesn't live those days when it's put right" {
  set_time_limit(240s)
  tab = return_to(woodland_after(0, absence: 24h * 200))
  tab.click("Real time")
  move_clock(tab, -24h * 200)
  for control in ["Lift the lid", "Lift it"] { tab.click(control) }
  match each("nothing", "new jar", "plant again", "reload") {
    "new jar" => for control in ["Woodland", "Start over"] { tab.click(control) }
    "plant again" => for control in ["Logbook", "Plant it again: run 1", "Plant it"] {
      tab.click(control)
    }
    "reload" => tab.reload()
    else => {}
  }

  move_clock(tab, 2h)
  tab.click("Put the lid on")
  move_clock(tab, 3h)
  expect hours_sealed(tab) == 3
  wait(15s)
  move_clock(tab, 24h * 200)
  expect hours_sealed(tab) == 3 and days_shown(tab) == "0" and tab.count(css(".toast")) == 0
  move_clock(tab, 24h)
  expect hours_sealed(tab) == 27
}

test "hours with the lid off aren't lived when a clock that was put back after them is put right" {
  set_time_limit(120s)
  tab = return_to(woodland_after(0))
  for control in ["Real time", "Lift the lid", "Lift it"] { tab.click(control) }
  for change in [5h, -24h * 200] { move_clock(tab, change) }
  tab.click("Put the lid on")
  move_clock(tab, 24h * 200)
  expect hours_sealed(tab) == 0
}

// See rules/timekeeper.tests for how this was made. Its clock read 13:30, and a tab's starts at
// 9:00.
const wrong_clock_save: [u8] = embed "rules/wrong_clock_save.json"

test "a save that was made with a wrong clock gains no hour as the clock is put right" {
  set_time_limit(120s)
  tab = return_to(woodland_after(0))
  tab.click("Real time")
  tab.store(:local, "terrarium", wrong_clock_save.utf8_lossy().replace("T15:00", "T10:30"))
  tab.reload()
  for (change, hours) in [(30m, 1), (2h, 1), (24h, 1), (24h, 25)] {
    move_clock(tab, change)
    expect hours_sealed(tab) == hours
  }
}

test "two tabs look after the same jar" {
  set_time_limit(120s)
  (one, other) = (first_visit(), first_visit())
  one.click("Add snail")
  other.click("Add fern")
  expect amounts(one) == "2 2 66% 24 4 18 3"
  other.click("Put the lid on")
  sealed = saved_jar(one).world
  one.click("Time lapse")
  wait(2.1s)
  expect days_shown(one) == "4" and days_shown(other) == "4"
  expect saved_jar(other).world.carbon() == sealed.carbon()
}

test "a press that's under way as another tab seals the jar doesn't open it" {
  set_time_limit(120s)
  (one, other) = (first_visit(), first_visit())
  one.hover("Add gravel")
  one.pointer_down()
  other.click("Put the lid on")
  one.pointer_up()
  expect saved_jar(one).is_sealed() and saved_jar(one).world.gravel == 2
}

test "a damaged save gives a new jar, and says so" {
  tab = first_visit()
  tab.store(:local, "terrarium", `{"jar":7}`)
  tab.reload()

  // The clock's reading isn't saved over it.
  tab.hide()
  wait(70s)
  tab.show()
  expect amounts(tab) == "2 2 66% 24 3 18 2"
  expect tab.has_text(css(".alert"), "couldn't be read")
}

test "the jar still runs if it can't be saved, and says so" {
  tab = first_visit()
  tab.set_storage_full(true)
  tab.click("Put the lid on")
  tab.click("Time lapse")
  wait(2.1s)
  expect days_shown(tab) == "4"
  expect tab.has_text(css(".alert"), "isn't saving")
}
