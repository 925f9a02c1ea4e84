import json
import test_tabs { BrowserTab, css, open_blank_tab, wait }
import time
import ./rules/climate { Shade, Sill }
import ./rules/diary { Diary }
import ./rules/helpers { one_of_each, woodland }
import ./rules/jar { Jar }
import ./rules/terrarium { Terrarium }

// Painting is most of a test's work, so these tabs get few frames.
pub fn first_visit() -> BrowserTab {
  tab = open_blank_tab()
  tab.set_frame_rate(1)
  tab.visit("/")
  tab
}

// The gravel, soil, water, moss, ferns, springtails and snails, as the workbench shows them.
pub fn amounts(tab: BrowserTab) -> Text { tab.texts(css("li output")).join(" ") }

fn start_of_test() -> Moment {
  time.parse("2027-03-01T09:00:00Z") else panic("that's a valid time")
}

data Save is json.Json { jar: Jar, diary: Diary, caught_up_to: Moment }

// Only a save can give a terrarium a jar that was built by hand.
pub fn terrarium_of(jar: Jar, diary: Diary = Diary {}) -> Terrarium {
  json.decode<Terrarium>(json.encode(Save { jar, diary, caught_up_to: start_of_test() }))
}

// A woodland whose lid went on `days` of its own days ago, and which was last seen `absence` ago.
pub fn woodland_after(
  days: Int,
  sill: Sill = :east,
  shade: Shade = :bare,
  absence: Duration = 0s,
) -> Terrarium {
  last_seen = start_of_test() - absence
  var terrarium = woodland(sill: sill, shade: shade, now: last_seen)
  terrarium.put_lid_on(last_seen)
  terrarium.pass_hours(days * 24)
  terrarium
}

// A jar with all four kinds and no water, which was sealed `absence` ago.
pub fn dry_jar(absence: Duration) -> Terrarium {
  last_seen = start_of_test() - absence
  var terrarium = one_of_each(now: last_seen)
  terrarium.put_lid_on(last_seen)
  terrarium
}

pub fn return_to(terrarium: Terrarium, has_touch_screen: Bool = false) -> BrowserTab {
  tab = open_blank_tab()
  if has_touch_screen { tab.add_touch_screen() }
  tab.set_frame_rate(1)
  tab.store(:local, "terrarium", json.encode(terrarium))
  tab.visit("/")
  tab
}

pub fn fresh_woodland(has_touch_screen: Bool = false) -> BrowserTab {
  return_to(woodland(), has_touch_screen: has_touch_screen)
}

// A fresh woodland on a touch screen of this size.
pub fn phone(width: Int, height: Int) -> BrowserTab {
  tab = return_to(woodland(now: start_of_test()), has_touch_screen: true)
  tab.resize(width, height)
  tab
}

pub fn saved_jar(tab: BrowserTab) -> Jar {
  json.decode<Terrarium>(tab.stored(:local, "terrarium") else "").jar
}

pub fn hours_sealed(tab: BrowserTab) -> Int? { saved_jar(tab).seal.map(seal => Int(seal.hours)) }

pub fn verdict(tab: BrowserTab) -> Text { tab.texts(css(".verdict")).join("") }

pub fn days_shown(tab: BrowserTab) -> Text { tab.texts(css(".count strong")).join(" ") }

// At this size the picture is drawn to scale, with the middle of the jar's base at (400, 637). The
// woodland's ground is 90 above that.
pub fn to_scale(tab: BrowserTab) -> BrowserTab {
  tab.resize(1216, 770)
  wait(1s)
  tab
}
