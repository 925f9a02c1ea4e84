import test_tabs { becomes_true, css, wait }
import ./helpers { days_shown, first_visit, return_to, saved_jar, woodland_after }

with test_tabs

test "time starts when the lid goes on, at an hour a second" {
  tab = first_visit()
  wait(3s)
  tab.click("Put the lid on")
  expect tab.has_text(css(".conditions"), "Spring, clear · 10:00")
  wait(13.5s)

  // At night in early spring, the jar is as warm as the room.
  expect tab.texts(css(".conditions")) == ["Spring, clear · 23:00 · 19 °C inside"]
  wait(10s)
  expect days_shown(tab) == "0"
  wait(1s)
  expect days_shown(tab) == "1" and tab.is_visible("day sealed")
}

test "a time lapse runs two days a second, and real time all but stops" {
  tab = return_to(woodland_after(0))
  tab.click("Time lapse")
  wait(3.1s)
  tab.click("Real time")
  wait(5s)
  expect days_shown(tab) == "6" and tab.has_text(css(".conditions"), "10:00")
}

test "real time is remembered, and a time lapse isn't" {
  tab = return_to(woodland_after(0))
  tab.click("Real time")
  tab.reload()
  expect tab.attribute("Real time", "aria-pressed") == "true"
  tab.click("Time lapse")
  tab.reload()
  expect tab.attribute("Watch", "aria-pressed") == "true"
}

test "a hidden tab keeps real time, even in a time lapse" {
  tab = return_to(woodland_after(0))
  tab.click("Time lapse")
  tab.hide()
  wait(30s)
  expect saved_jar(tab).hour == 10
}

test "a loss is announced, and ends the time lapse" {
  set_time_limit(120s)
  tab = return_to(woodland_after(14, sill: :north, shade: :linen))
  expect tab.has_text(css(".verdict"), "The air is going stale.")
  tab.click("Time lapse")
  expect becomes_true(15s, () => tab.attribute("Watch", "aria-pressed") == "true")
  expect tab.has_text(css(".toast"), "The last snail died of stale air.")
}
