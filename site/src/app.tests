import test_tabs { css, open_tab }

with test_tabs

test "a first visit shows a planted jar with its lid off" {
  tab = open_tab("/")
  expect tab.name_of(css("canvas"))
    == "An open jar with 24 cushions of moss, 3 ferns, 18 springtails, 2 snails"
}
