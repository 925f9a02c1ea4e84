// The notices that come and go over the picture.
import widgets/toasts
import ./rules/diary { obituary }
import ./rules/refusal { Refusal }
import ./rules/run { Loss }
import ./rules/weather { hours_a_day }

// Tries a deed, and returns whether it was done. If it's refused, a notice says why.
pub fn attempt(deed: fn() fails Refusal) -> ignorable Bool {
  deed() catch refusal {
    toasts.show(refusal.reason)
    return false
  }

  true
}

// An absence and its losses share one notice, which stays for longer if it has more to say.
pub fn announce(losses: [Loss], hours_away: Int) {
  var news = losses.map(loss => obituary(loss.kind, loss.cause))
  if hours_away >= 2 { news.insert(0, welcome_back(hours_away)) }
  if news.is_empty() { return }
  toasts.show(
    news.join(" "),
    kind: if losses.is_empty() { :info } else { :warning },
    duration: 5s + 5s * news.size,
  )
}

fn welcome_back(hours: Int) -> Text {
  absence = if hours < 48 { "{hours} hours" } else { "{hours / hours_a_day} days" }
  "Welcome back. The jar lived {absence} while you were away."
}
