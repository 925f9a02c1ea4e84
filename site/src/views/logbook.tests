import json
import test_tabs { BrowserTab, css, wait }
import ../helpers {
  amounts, dry_jar, first_visit, return_to, saved_jar, terrarium_of, woodland_after,
}
import ../rules/helpers as rules { finish_run, seal_for }
import ../rules/terrarium { Terrarium }

with test_tabs

fn reading(terrarium: Terrarium) -> BrowserTab {
  tab = return_to(terrarium)
  tab.click("Logbook")
  tab
}

fn headings(tab: BrowserTab) -> List<Text> { tab.texts(css("article .heading")) }

fn lines_of(tab: BrowserTab, number: Int) -> List<Text> {
  tab.texts(css("#run-{number} :is(.lasted, .start, ul, .day, .loss, .tally)"))
}

// The woodland on North under Linen, lifted in the hour that its last snail died.
fn after_one_run() -> Terrarium {
  var terrarium = woodland_after(21, sill: :north, shade: :linen)
  terrarium.pass_hours(9)
  terrarium.lift_lid(21)
  terrarium
}

const first_run: List<Text> = [
  "21 sealed days. All four kinds lasted 21 days.",
  "Sealed on the North sill, under linen.",
  "Gravel 2 Soil 2 Water 66% Moss 24 Ferns 3 Springtails 18 Snails 2",
  "Day 22",
  "The last snail died of stale air.",
  "Springtails: 7 born, none died",
  "Snails: none born, 2 died of stale air",
]

test "an empty logbook says how to start a run, and then shows it as it goes" {
  tab = first_visit()
  tab.click("Logbook")
  expect tab.has_text(css("dialog"), "There are no runs yet.") and headings(tab) == []
  tab.click("Close the logbook")
  tab.click("Put the lid on")
  tab.click("Time lapse")
  tab.click("Logbook")
  wait(1.1s)
  expect headings(tab) == ["Run 1 In progress"]
  expect tab.texts(css(".lasted")) == ["2 sealed days. All four kinds lasted 2 days."]
  expect not tab.has_text(css("dialog"), "There are no runs yet.")
}

test "a finished run tells its story, after a new jar and a reload" {
  tab = return_to(after_one_run())
  tab.click("Snail bog")
  tab.click("Start over")
  tab.reload()
  tab.click("Logbook")
  expect headings(tab) == ["Run 1 Best"] and lines_of(tab, 1) == first_run
  expect tab.texts(css(".remedy"))
    == ["Next time: Give the plants more light, or use less soil, which takes oxygen."]
}

test "a run lists the losses of an absence in order" {
  expect lines_of(reading(dry_jar(24h * 30)), 1) == [
    "30 sealed days. All four kinds lasted 2 days.",
    "Sealed on the East sill, with no shade.",
    "Gravel 0 Soil 1 Water 0% Moss 1 Ferns 1 Springtails 6 Snails 1",
    "Day 3",
    "The last springtail died of thirst.",
    "Day 9",
    "The last snail died of thirst.",
    "Day 22",
    "The last cushion of moss died of dry soil.",
    "Day 27",
    "The last fern died of dry soil.",
    "Springtails: none born, 6 died of thirst",
    "Snails: none born, 1 died of thirst",
  ]
}

test "each loss to thirst or dry soil has its advice" {
  expect reading(dry_jar(24h * 30)).texts(css(".remedy"))
    == List.filled(4, "Next time: Add more water, and turn the dry side under the drips.")
}

test "a run keeps the shade that it started with" {
  tab = return_to(woodland_after(1, sill: :west, shade: :lace))
  tab.click("Linen")
  tab.click("Logbook")
  expect tab.texts(css(".start")) == ["Sealed on the West sill, under lace."]
}

test "a run from an older save says what's unknown" {
  tab = reading(terrarium_of(woodland_after(30, sill: :north, shade: :linen).jar))
  expect lines_of(tab, 1) == [
    "30 sealed days. How long all four kinds lasted is unknown.",
    "Its start is unknown, so it can't be planted again. It's logged from day 31.",
    "Springtails: none born, none died",
    "Snails: none born, none died",
  ]

  tab.click("Close the logbook")
  tab.click("Lift the lid")
  tab.click("Lift it")
  tab.click("Logbook")
  expect headings(tab) == ["Run 1 Best"] and tab.count(css("article button")) == 0
}

test "planting a run again needs a yes, and brings back its jar with the lid off" {
  tab = reading(after_one_run())
  tab.click("Plant it again: run 1")
  tab.click("Cancel")
  expect saved_jar(tab) == after_one_run().jar
  tab.click("Plant it again: run 1")
  tab.click("Plant it")
  expect tab.count(css("dialog")) == 0 and amounts(tab) == "2 2 66% 24 3 18 2"
  expect ["North", "Linen"].all(choice => tab.attribute(choice, "aria-pressed") == "true")
  expect tab.texts(css(".record")) == ["Best with all four kinds alive: 21 days"]

  tab.click("Put the lid on")
  tab.click("Diary")
  expect tab.texts(css(".diary li")) == ["Day 0 The lid went on."]
  tab.click("Logbook")
  expect headings(tab) == ["Run 2 In progress", "Run 1 Best"] and lines_of(tab, 1) == first_run
  expect tab.count(css("article button")) == 1 and tab.is_disabled("Plant it again: run 1")
}

test "a new jar and planting again give the same warning, and a no leaves the logbook open" {
  set_time_limit(120s)
  var terrarium = woodland_after(1)
  terrarium.lift_lid(1)
  tab = return_to(terrarium)
  for (controls, question, yes) in [
    (["Snail bog"].list(), "Start a new jar?", "Start over"),
    (["Logbook", "Plant it again: run 1"].list(), "Plant run 1 again?", "Plant it"),
  ] {
    for control in controls { tab.click(control) }
    expect tab.is_visible(question)
    expect tab.is_visible("This jar and its diary will be gone. Your record and logbook are kept.")
    expect tab.texts(css("dialog:not(.logbook) button")) == ["Cancel", yes]
    tab.click("Cancel")
  }

  expect headings(tab) == ["Run 1 Best"] and saved_jar(tab) == terrarium.jar
}

test "a yes to planting again doesn't replace a jar that another tab has since sealed" {
  set_time_limit(120s)
  (one, other) = (reading(after_one_run()), first_visit())
  one.click("Plant it again: run 1")
  other.click("Put the lid on")
  other.click("Real time")
  left = other.stored(:local, "terrarium")
  one.click("Plant it")
  expect one.has_text(css(".toast"), "Lift the lid first.")
  expect one.stored(:local, "terrarium") == left and saved_jar(one).is_sealed()
}

test "the best comes after the eight latest, and a run that has just gone can't be planted" {
  var terrarium = after_one_run()
  for _ in 0..8 { finish_run(edit terrarium, 24) }
  tab = reading(terrarium)
  tab.click("Plant it again: run 2")
  finish_run(edit terrarium, 24)
  tab.store(:local, "terrarium", json.encode(terrarium))
  tab.click("Plant it")
  expect tab.is_visible("That run is no longer in the logbook.") and saved_jar(tab) == terrarium.jar
  expect headings(tab) == [10, 9, 8, 7, 6, 5, 4, 3].map(number => "Run {number}") + ["Run 1 Best"]
}

test "the logbook fits a small phone" {
  var terrarium = after_one_run()
  seal_for(edit terrarium, 100 * 24)
  tab = reading(terrarium)
  tab.resize(320, 568)
  wait(1s)
  sheet = tab.bounding_box(css("dialog"))
  expect sheet.x == 0.0 and sheet.width == 320.0 and not tab.overflows_horizontally(css("dialog"))
}
