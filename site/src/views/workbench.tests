import test_tabs { css }
import ../helpers { amounts, first_visit, fresh_woodland }

with test_tabs

test "a jar is built up from nothing, and is still there after a reload" {
  tab = first_visit()
  tab.click("Empty jar")
  tab.click("Start over")
  expect amounts(tab) == "0 0 0% 0 0 0 0"
  for item in [
    "gravel", "soil", "soil", "water", "moss", "moss", "moss", "fern", "springtails", "snail",
    "snail",
  ] {
    tab.click("Add {item}")
  }

  tab.reload()
  expect amounts(tab) == "1 2 6% 3 1 6 2"
  expect tab.name_of(css("canvas"))
    == "An open jar with 3 cushions of moss, 1 fern, 6 springtails, 2 snails"
}

test "each thing can be taken out" {
  tab = first_visit()
  expect amounts(tab) == "2 2 66% 24 3 18 2"
  for item in ["gravel", "soil", "water", "moss", "fern", "springtails", "snail"] {
    tab.click("Remove {item}")
  }

  // Each patch is left with 600 units of water, in soil that holds 700.
  expect amounts(tab) == "1 1 85% 23 2 12 1"
}

test "planting in a jar with no soil says what's missing" {
  tab = first_visit()
  tab.click("Empty jar")
  tab.click("Start over")
  tab.click("Add fern")
  expect tab.is_visible("Put some soil in first.")
  expect amounts(tab) == "0 0 0% 0 0 0 0"
}

test "a scoop that can't be added or removed is refused with its reason" {
  set_time_limit(120s)
  tab = fresh_woodland()
  for (control, accepted, reason) in [
    ("Remove soil", 1, "Things are living in that last scoop of soil."),
    ("Remove gravel", 2, "There's none of that to take out."),
    ("Add gravel", 4, "There's no room for any more of that."),
  ] {
    for _ in 0..accepted { tab.click(control) }
    expect not tab.is_visible(reason)
    tab.click(control)
    expect tab.is_visible(reason)
  }

  expect amounts(tab) == "4 1 94% 24 3 18 2"
}

test "thinking better of a new jar keeps the old one" {
  tab = first_visit()
  tab.click("Snail bog")
  tab.click("Cancel")
  expect amounts(tab) == "2 2 66% 24 3 18 2"
}

test "choosing a sill describes it" {
  tab = first_visit()
  tab.click("South")
  expect tab.attribute("South", "aria-pressed") == "true"
  expect tab.is_visible("Sun all day. Fine in winter, but summer needs shade.")
}
