import test_tabs { css }
import ./helpers { first_visit, return_to, woodland_after }

with test_tabs

test "a first visit shows a planted jar with its lid off" {
  tab = first_visit()
  expect tab.name_of(css("canvas"))
    == "An open jar with 24 cushions of moss, 3 ferns, 18 springtails, 2 snails"
}

test "every screen fits a small phone" {
  tab = return_to(woodland_after(40))
  tab.resize(320, 640)
  for step in ["Life", "Water", "Carbon", "Diary", "Lift the lid", "Lift it", "Add snail"] {
    tab.click(step)
    expect not tab.overflows_horizontally(css("html"))
  }
}

test "the sill that the keyboard has reached isn't hidden behind the footer" {
  tab = first_visit()
  tab.resize(1280, 600)
  tab.press_in("Add snail", "tab")
  expect tab.is_focused("North")
  expect not tab.bounding_box("North").overlaps(tab.bounding_box(css("footer")))
}

test "clicking about at random breaks nothing" {
  set_time_limit(180s)
  first_visit().run_random_steps(40)
}
