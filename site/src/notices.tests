import test_tabs { css }
import ./helpers { days_shown, hours_sealed, return_to, woodland_after }

with test_tabs

test "an absence is told from two hours up, and in days from 48" {
  set_time_limit(120s)
  (absence, told) = each((1h, ""), (2h, "2 hours"), (47h, "47 hours"), (48h, "2 days"))
  tab = return_to(woodland_after(0, absence: absence))
  if told == "" {
    expect tab.count(css(".toast")) == 0 and hours_sealed(tab) == 1
  } else {
    expect tab.is_visible("Welcome back. The jar lived {told} while you were away.")
  }
}

test "an absence of 400 days counts as 365" {
  set_time_limit(120s)
  tab = return_to(woodland_after(0, absence: 24h * 400))
  expect tab.is_visible(
    "Welcome back. The jar lived 365 days while you were away. The last snail died of stale air."
  )
  expect days_shown(tab) == "365"
  expect tab.texts(css(".record")) == ["Best with all four kinds alive: 314 days"]
}

test "a year away is lived through, and its losses are told" {
  tab = return_to(woodland_after(0, sill: :north, shade: :linen, absence: 24h * 365))
  expect days_shown(tab) == "365"
  expect tab.has_text(css(".toast"), "The last springtail died of stale air.")
  expect tab.has_text(css(".verdict"), "A world needs animals to clear up its fallen leaves.")
}

test "one notice tells of an absence and its losses, in order" {
  tab = return_to(woodland_after(0, sill: :north, shade: :linen, absence: 24h * 110))
  expect tab.count(css(".toast")) == 1
  expect tab.is_visible(
    "Welcome back. The jar lived 110 days while you were away. The last snail died of stale air. "
      + "The last springtail died of stale air. The last fern died of darkness and mold."
  )
}

test "a loss from before an absence isn't told again" {
  tab = return_to(woodland_after(30, sill: :north, shade: :linen, absence: 24h * 30))
  expect tab.is_visible(
    "Welcome back. The jar lived 30 days while you were away. The last springtail died of stale air."
  )
}
