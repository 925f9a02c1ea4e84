import test_tabs { BrowserTab, css, wait }
import ../helpers { return_to, terrarium_of, woodland_after }
import ../rules/census { Census }
import ../rules/diary { Diary }
import ../rules/jar { Jar }
import ../rules/world { Air, Patch, World }

with test_tabs

// Every stock has its own amount, so that a mix-up shows.
fn open_sample() -> BrowserTab {
  var world = World {
    gravel: 1,
    soil: 2,
    reservoir: 1500,
    air: Air { vapor: 310, carbon_dioxide: 2000, oxygen: 12_750 },
  }

  world.beads[6] = 100
  world.patches[0] = Patch { water: 1000, humus: 500, litter: 40, mold: 7, moss: 200, fern: 900 }
  world.patches[9] = Patch { water: 650, moss: 150 }
  for _ in 0..3 { world.welcome(:springtail, 0, 20) }
  var jar = Jar(world, 1)
  jar.turn(3)
  jar.put_lid_on()
  counts = [Census { counts: [8, 1, 0, 0] }, Census { counts: [4, 1, 6, 0] }]
  return_to(terrarium_of(jar, diary: Diary { counts }))
}

test "the life page counts each kind, and draws its trend" {
  tab = open_sample()
  expect tab.texts(css(".census li"))
    == ["Moss 2", "Ferns 1", "Springtails 3", "Snails 0", "Oxygen 75%"]
  expect tab.attribute(css(".swatch-moss polyline"), "points") == "0,0 90,16 180,24"
  expect tab.attribute(css(".swatch-springtails polyline"), "points") == "0,32 90,0 180,16"
}

test "the water page accounts for the water, and maps it" {
  tab = open_sample()
  tab.click("Water")
  expect tab.texts(css(".ledger li"))
    == ["In the air 310", "On the glass 100", "In the soil 1,650", "In the gravel 1,500"]
  expect tab.texts(css(".total b")) == ["3,560"]
  expect tab.texts(css("figcaption b")) == ["0%", "100%"]
  expect tab.attribute(css("#patch-0"), "fill") == "rgb(31 101 147)"
  expect tab.attribute(css("#patch-1"), "fill") == "rgb(230 196 136)"
  expect tab.attribute(css("#beads-6"), "r") == "10"
  expect tab.attribute(css("figure g"), "transform") == "rotate(45)"
}

test "the carbon page accounts for the carbon" {
  tab = open_sample()
  tab.click("Carbon")
  expect tab.texts(css(".ledger li")) == [
    "In the air 2,000",
    "In moss 350",
    "In ferns 900",
    "In animals 60",
    "In fallen leaves 40",
    "In mold 7",
    "In the soil 500",
  ]
  expect tab.texts(css(".total b")) == ["3,857"]
}

test "as days pass the rows change, and the totals don't" {
  tab = return_to(woodland_after(0))
  for (page, total) in [("Water", "40,560"), ("Carbon", "35,820")] {
    tab.click(page)
    rows = tab.texts(css(".ledger li"))
    tab.click("Time lapse")
    wait(2s)
    expect tab.texts(css(".ledger li")) != rows
    expect tab.texts(css(".total b")) == [total]
  }
}

test "the diary has the newest entry first" {
  tab = return_to(woodland_after(8))
  tab.click("Diary")
  entries = tab.texts(css(".diary li"))
  expect entries.first() == "Day 7 7 days without being opened!"
  expect entries.last() == "Day 0 The lid went on."
}
