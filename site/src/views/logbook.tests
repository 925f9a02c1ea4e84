import test_tabs { BrowserTab, css, wait }
import ../helpers { dry_jar, first_visit, return_to, terrarium_of, woodland_after }
import ../rules/terrarium { Terrarium }

with test_tabs

fn reading(terrarium: Terrarium) -> BrowserTab {
  tab = return_to(terrarium)
  tab.click("Logbook")
  tab
}

fn headings(tab: BrowserTab) -> List<Text> { tab.texts(css("article .heading")) }

fn lines_of(tab: BrowserTab, number: Int) -> List<Text> {
  tab.texts(css("#run-{number} :is(.lasted, .start, ul, .day, .loss, .tally)"))
}

// The woodland on North under Linen, lifted in the hour that its last snail died.
fn after_one_run() -> Terrarium {
  var terrarium = woodland_after(21, sill: :north, shade: :linen)
  terrarium.pass_hours(9)
  terrarium.lift_lid(21)
  terrarium
}

const first_run: List<Text> = [
  "21 sealed days. All four kinds lasted 21 days.",
  "Sealed on the North sill, under linen.",
  "Gravel 2 Soil 2 Water 66% Moss 24 Ferns 3 Springtails 18 Snails 2",
  "Day 22",
  "The last snail died of stale air.",
  "Springtails: 7 born, none died",
  "Snails: none born, 2 died of stale air",
]

test "an empty logbook says how to start a run, and then shows it as it goes" {
  tab = first_visit()
  tab.click("Logbook")
  expect tab.has_text(css("dialog"), "There are no runs yet.") and headings(tab) == []
  tab.click("Close the logbook")
  tab.click("Put the lid on")
  tab.click("Time lapse")
  tab.click("Logbook")
  wait(1.1s)
  expect headings(tab) == ["Run 1 In progress"]
  expect tab.texts(css(".lasted")) == ["2 sealed days. All four kinds lasted 2 days."]
  expect not tab.has_text(css("dialog"), "There are no runs yet.")
}

test "a finished run tells its story, after a new jar and a reload" {
  tab = return_to(after_one_run())
  tab.click("Snail bog")
  tab.click("Start over")
  tab.reload()
  tab.click("Logbook")
  expect headings(tab) == ["Run 1 Best"] and lines_of(tab, 1) == first_run
  expect tab.texts(css(".remedy"))
    == ["Next time: Give the plants more light, or use less soil, which takes oxygen."]
}

test "a run lists the losses of an absence in order" {
  expect lines_of(reading(dry_jar(24h * 30)), 1) == [
    "30 sealed days. All four kinds lasted 2 days.",
    "Sealed on the East sill, with no shade.",
    "Gravel 0 Soil 1 Water 0% Moss 1 Ferns 1 Springtails 6 Snails 1",
    "Day 3",
    "The last springtail died of thirst.",
    "Day 9",
    "The last snail died of thirst.",
    "Day 22",
    "The last cushion of moss died of dry soil.",
    "Day 27",
    "The last fern died of dry soil.",
    "Springtails: none born, 6 died of thirst",
    "Snails: none born, 1 died of thirst",
  ]
}

test "a run keeps the shade that it started with" {
  tab = return_to(woodland_after(1, sill: :west, shade: :lace))
  tab.click("Linen")
  tab.click("Logbook")
  expect tab.texts(css(".start")) == ["Sealed on the West sill, under lace."]
}

test "a run from an older save says what's unknown" {
  tab = reading(terrarium_of(woodland_after(30, sill: :north, shade: :linen).jar))
  expect lines_of(tab, 1) == [
    "30 sealed days. How long all four kinds lasted is unknown.",
    "Its start is unknown, so it can't be planted again. It's logged from day 31.",
    "Springtails: none born, none died",
    "Snails: none born, none died",
  ]
}
