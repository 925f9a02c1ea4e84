import json
import test_tabs { css, wait }
import ./helpers { days_shown, first_visit, return_to, saved_jar, woodland_after }
import ./rules/world { World, room_air }

with test_tabs

test "lifting the lid asks first, and then resets the count but not the record" {
  tab = return_to(woodland_after(12))
  tab.click("Time lapse")
  tab.click("Lift the lid")
  wait(2s)
  expect tab.has_text(css("dialog"), "the count of 12 sealed days")
  tab.click("Leave it on")
  expect days_shown(tab) == "12" and not tab.is_visible("Add snail")
  tab.click("Lift the lid")
  tab.click("Lift it")
  expect tab.is_visible("Add snail")
  tab.click("Put the lid on")
  expect days_shown(tab) == "0"
  expect tab.texts(css(".record")) == ["Best with all four kinds alive: 12 days"]
}

test "Escape leaves the lid on, and a yes changes only the air" {
  tab = return_to(woodland_after(40))
  tab.click("Real time")
  before = saved_jar(tab)
  tab.click("Lift the lid")
  tab.press("escape")
  expect saved_jar(tab) == before and before.world.air != room_air
  tab.click("Lift the lid")
  tab.click("Lift it")
  expect saved_jar(tab).world == World { ..before.world, air: room_air }
}

test "a yes to a new jar doesn't throw away one that another tab has since sealed" {
  tab = first_visit()
  tab.click("Snail bog")
  tab.store(:local, "terrarium", json.encode(woodland_after(10)))
  tab.click("Start over")
  expect days_shown(tab) == "10"
  expect tab.is_visible("Lift the lid first.")
}

test "a yes to lifting the lid doesn't give up more days than the question named" {
  tab = return_to(woodland_after(0))
  tab.click("Lift the lid")
  tab.store(:local, "terrarium", json.encode(woodland_after(10)))
  expect tab.has_text(css("dialog"), "the count of 0 sealed days")
  tab.click("Lift it")
  expect days_shown(tab) == "10"
  expect tab.is_visible("The count has gone up since you were asked, so the lid is still on.")

  tab.click("Lift the lid")
  expect tab.has_text(css("dialog"), "the count of 10 sealed days")
  tab.click("Lift it")
  expect not saved_jar(tab).is_sealed()
}
