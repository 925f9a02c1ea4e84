import test_tabs { BoundingBox, BrowserTab, css, wait }
import ./helpers {
  amounts, days_shown, dry_jar, first_visit, fresh_woodland, phone, return_to, verdict,
  woodland_after,
}

with test_tabs

test "a first visit shows a planted jar with its lid off" {
  tab = first_visit()
  expect tab.name_of(css("canvas"))
    == "An open jar with 24 cushions of moss, 3 ferns, 18 springtails, 2 snails"
}

test "the README's first jar goes as it's shown" {
  set_time_limit(240s)
  tab = return_to(Terrarium(:woodland, each(u32(0), u32(2027), u32.max_value()), Clock.now()))
  expect verdict(tab) == "This looks promising. Time stands still until the lid is on."
  for _ in 0..3 { tab.click("Remove water") }
  expect amounts(tab) == "2 2 48% 24 3 18 2"
  expect verdict(tab)
    == "The ground is too dry for the snails. Turn the dry side under the drips, or add more water."
  for _ in 0..3 { tab.click("Undo: remove water") }
  expect amounts(tab) == "2 2 66% 24 3 18 2"
  tab.click("Put the lid on")
  expect verdict(tab) == "Nothing needs doing. Come back whenever you like. Life goes on."
  wait(24.5s)
  expect days_shown(tab) == "1" and tab.is_visible("day sealed")
  for control in ["Real time", "Lift the lid"] { tab.click(control) }
  expect tab.has_text(css("dialog"), "the count of 1 sealed day goes back to zero")
  for control in ["Lift it", "Logbook"] { tab.click(control) }
  expect tab.texts(css("#run-1 .lasted")) == ["1 sealed day. All four kinds lasted 1 day."]
}

test "every screen fits a small phone" {
  tab = return_to(woodland_after(40))
  tab.resize(320, 640)
  for step in ["Life", "Water", "Carbon", "Diary", "Lift the lid", "Lift it", "Add snail"] {
    tab.click(step)
    expect not tab.overflows_horizontally(css("html"))
  }
}

test "with the lid on, the page fits a touch screen that's 320 wide" {
  set_time_limit(120s)
  tab = phone(320, 568)
  for control in ["Remove snail", "Put the lid on"] { tab.tap(control) }
  wait(2s)
  tab.tap("Undo: remove snail")
  expect not tab.overflows_horizontally(css("html"))
  (button, row) = (tab.bounding_box("Time lapse"), tab.bounding_box(css("[aria-label=Time]")))
  expect button.x + button.width <= row.x + row.width
  expect not tab.bounding_box(css(".toast")).overlaps(tab.bounding_box(css(".undo")))
}

const narrow_screens: List<(Int, Int)> = [
  (320, 568), (344, 700), (360, 640), (568, 320), (641, 360), (667, 375), (833, 1100),
]

fn is_across(inner: BoundingBox, outer: BoundingBox) -> Bool {
  inner.x >= outer.x - 0.5 and inner.x + inner.width <= outer.x + outer.width + 0.5
}

fn expect_to_fit(tab: BrowserTab) {
  for (width, height) in narrow_screens {
    tab.resize(width, height)
    screen = BoundingBox { x: 0.0, y: 0.0, width: F64(width), height: F64(height) }
    expect not tab.overflows_horizontally(css("html"))
    expect tab.bounding_boxes(css("button")).all(button => is_across(button, screen))

    rows = tab.bounding_boxes(css(".segmented"))
    for part in tab.bounding_boxes(css(".segmented button, .segmented svg")) {
      expect rows.any(row => row.overlaps(part) and is_across(part, row))
    }

    undo = tab.bounding_box(css(".undo"))
    expect not tab.bounding_boxes(css(".toast, aside")).any(cover => cover.overlaps(undo))
  }
}

test "from 320 wide up, with touch or a mouse, each control is whole and notices are clear of Undo" {
  set_time_limit(240s)
  tab = return_to(dry_jar(24h * 30), has_touch_screen: each(true, false))

  // The absence and two refusals make a stack of notices that's taller than a phone's picture.
  for control in ["Real time", "Lift the lid", "Lift it", "Remove snail"] { tab.click(control) }
  tab.click("Remove fern")
  expect tab.count(css(".toast")) == 3
  expect_to_fit(tab)
  tab.click("Put the lid on")
  expect_to_fit(tab)
}

test "with touch or a mouse, the card of a crowded patch leaves Undo whole" {
  set_time_limit(240s)
  tab = fresh_woodland(has_touch_screen: each(true, false))
  tab.press_in(css("canvas"), "down")
  for item in ["moss", "fern", "springtails", "snail"] { tab.click("Put {item} here") }
  expect_to_fit(tab)
}

test "the sill that the keyboard has reached isn't hidden behind the footer" {
  tab = first_visit()
  tab.resize(1280, 600)
  tab.press_in("Add snail", "tab")
  expect tab.is_focused("North")
  expect not tab.bounding_box("North").overlaps(tab.bounding_box(css("footer")))
}

test "at any size, each control in the notebook shows when the keyboard reaches it" {
  set_time_limit(240s)
  tab = first_visit()
  (width, height) = each((1366, 650), (667, 375), (390, 700), (320, 568))
  tab.resize(width, height)

  // The advice and the missing kinds make the footer taller.
  for _ in 0..6 { tab.click("Add water") }
  for _ in 0..3 {
    tab.click("Remove fern")
    tab.click("Remove springtails")
  }

  covers = css("footer, .stage")
  for (start, key, end) in [
    ("Woodland", "tab", "Turn right"), ("Turn right", "shift+tab", "Woodland"),
  ] {
    tab.focus(start)
    while not tab.is_focused(end) {
      tab.press(key)
      control = tab.bounding_box(css(":focus"))
      expect not tab.bounding_boxes(covers).any(cover => cover.overlaps(control))
    }
  }
}

test "at any size, the notice of an absence with four losses is on the screen and clear of the controls" {
  set_time_limit(240s)
  tab = return_to(dry_jar(24h * 30))
  expect tab.has_text(css(".toast"), "The last fern died of dry soil.")
  for (width, height) in [(1366, 650), (667, 375), (568, 320), (390, 700), (320, 568)] {
    tab.resize(width, height)
    notice = tab.bounding_box(css(".toast"))
    expect notice.x >= 0.0 and notice.y >= 0.0 and notice.x + notice.width <= F64(width)
    controls = tab.bounding_boxes(css(".notebook button, .undo"))
    expect not controls.any(control => control.overlaps(notice))
  }
}

test "the footer's own button doesn't scroll the page" {
  tab = return_to(woodland_after(4))
  tab.resize(390, 600)
  title = tab.bounding_box(css("h1"))
  tab.press_in("Lift the lid", "enter")
  tab.click("Leave it on")
  expect tab.bounding_box(css("h1")) == title
}

test "clicking about at random breaks nothing" {
  set_time_limit(180s)
  first_visit().run_random_steps(40)
}
