import test_tabs { css }
import ../helpers {
  amounts, first_visit, fresh_woodland, return_to, terrarium_of, verdict, woodland_after,
}
import ../rules/jar { Jar }
import ../rules/recipes { Recipe }

with test_tabs

test "a jar with all four kinds and no trouble is said to be well" {
  tab = first_visit()
  expect verdict(tab) == "This looks promising. Time stands still until the lid is on."
  tab.click("Put the lid on")
  expect verdict(tab) == "Nothing needs doing. Come back whenever you like. Life goes on."
}

test "a jar that lacks a kind can't raise the record, with the lid off or on" {
  tab = first_visit()
  for _ in 0..2 { tab.click("Remove snail") }
  expect verdict(tab) == "There are no snails, so this jar can't raise the record."
  tab.click("Put the lid on")
  expect verdict(tab) == "There are no snails, so this jar can't raise the record."
}

test "a trouble is still told beside a missing kind" {
  tab = first_visit()
  tab.click("Snail bog")
  tab.click("Start over")
  expect verdict(tab)
    == "There are no springtails, so this jar can't raise the record. "
      + "The soil is waterlogged. Ferns drown unless there's gravel to drain into."
}

test "a jar with no animals isn't told so twice, and a small phone's turn buttons stay clear" {
  tab = return_to(woodland_after(120, sill: :north, shade: :linen))
  expect verdict(tab)
    == "There are no ferns, springtails or snails, so this jar can't raise the record. "
      + "A world needs animals to clear up its fallen leaves."

  for (width, height) in [(375, 667), (360, 640)] {
    tab.resize(width, height)
    expect tab.bounding_box("Half turn").y + tab.bounding_box("Half turn").height
      <= tab.bounding_box(css("footer")).y
  }
}

test "a jar with no plants isn't told so twice" {
  tab = first_visit()
  tab.click("Empty jar")
  tab.click("Start over")
  expect verdict(tab)
    == "There's no moss, and no ferns, springtails or snails, so this jar can't raise the record. "
      + "A world needs moss or ferns to make its oxygen."
}

test "stale air takes an opening once there's no shade to remove" {
  var world = Recipe.woodland.world()
  world.air.oxygen = 11_000
  var jar = Jar(world, 1)
  jar.shade(:lace)
  jar.put_lid_on()
  tab = return_to(terrarium_of(jar))
  expect verdict(tab)
    == "The air is going stale. Plants need more light to keep up with the breathing."
  tab.click("None")
  expect verdict(tab)
    == "The air is going stale. "
      + "With no shade to remove, it takes an opening: let in fresh air, and try more plants."
}

test "ground that's too dry for the snails is told before the lid goes on, and after" {
  tab = fresh_woodland()
  for control in ["Remove water", "Remove water", "North"] { tab.click(control) }
  expect verdict(tab) == "This looks promising. Time stands still until the lid is on."
  for control in ["Remove water", "Put the lid on"] {
    tab.click(control)
    expect verdict(tab)
      == "The ground is too dry for the snails. Turn the dry side under the drips, or add more water."
  }
}

test "mold on the only fern is told" {
  var jar = Jar(Recipe.woodland.world(), 1)
  for _ in 0..2 { jar.tend(:remove(:fern, none)) }
  for _ in 0..4 { jar.tend(:add(:water, none)) }
  jar.put_lid_on()
  for _ in 0..341 { jar.pass_hour() }
  expect verdict(return_to(terrarium_of(jar)))
    == "Mold is harming the ferns. Springtails eat it, and it fades on the dry side."
}

test "a missing kind is told ahead of dry ground, and then of dry soil" {
  tab = fresh_woodland()
  for _ in 0..3 {
    tab.click("Remove springtails")
    tab.click("Remove water")
  }

  lack = "There are no springtails, so this jar can't raise the record."
  expect amounts(tab) == "2 2 48% 24 3 0 2"
  expect verdict(tab)
    == "{lack} The ground is too dry for the snails. "
      + "Turn the dry side under the drips, or add more water."
  tab.click("Remove water")
  expect amounts(tab) == "2 2 42% 24 3 0 2"
  expect verdict(tab) == "{lack} The soil is too dry. Only more water will mend that."
}

test "a ninth snail is told in place of the snails' dry ground" {
  tab = fresh_woodland()
  for _ in 0..3 { tab.click("Remove water") }
  for _ in 0..6 { tab.click("Add snail") }
  expect verdict(tab)
    == "The ground is too dry for the snails. Turn the dry side under the drips, or add more water."
  tab.click("Add snail")
  expect verdict(tab)
    == "The snails are taking over. They're eating the plants that make their air."
}
