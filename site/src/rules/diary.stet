// What has happened in a jar: a daily count of its life, and a note of anything worth telling.
import ./causes { Cause }
import ./census { Census }
import ./jar { Jar }
import ./kind { Kind }
import ./run { Loss }
import ./troubles { Trouble, troubles_of }
import ./verdict { remark_on }
import ./weather { Season, hours_a_day, season_on }

// Older counts and entries are forgotten, so that the save stays small.
pub const days_counted = 180
const most_entries = 60

// A trouble or a hatching isn't noted again for this many days.
const quiet_days = 120

pub type Event =
  | sealed
  | opened(after_days: Int)
  | milestone(sealed_days: Int)
  | season(Season)
  | trouble(Trouble)
  | snail_hatched
  | died_out(Kind)

// Only a dying out has a cause, and not if it's from before there was a logbook.
pub data Entry { day: Int, event: Event, cause: Cause? = none }

// Both lists have the oldest first.
pub data Diary { entries: List<Entry> = [], counts: List<Census> = [] }

pub fn Diary.note(edit self, day: Int, event: Event, take cause: Cause? = none) {
  if @entries.size >= most_entries { _ = @entries.remove(0) }
  @entries.push(Entry { day, event, cause })
}

pub fn Diary.count(edit self, census: Census) {
  if @counts.size >= days_counted { _ = @counts.remove(0) }
  @counts.push(census)
}

// This is called at the end of each sealed day, with the run's losses so far.
pub fn Diary.write_up(edit self, jar: Jar, losses: [Loss]) {
  (day, today) = (jar.day(), Census(jar.world))
  days = jar.sealed_days()

  @note_season(day - 1, day)
  if days is 7 | 30 | 100 or days % 365 == 0 { @note(day, :milestone(days)) }
  for trouble in troubles_of(jar) {
    if remark_on(:trouble(trouble)).has_heading { @note_if_news(day, :trouble(trouble)) }
  }

  @note_life(day, today, losses)

  @count(today)
}

// An opening cuts a day short, so this first notes what has happened since the last write-up.
pub fn Diary.note_opening(edit self, jar: Jar, losses: [Loss]) {
  seal = jar.seal else return
  day = jar.day()
  last_written_up = (Int(jar.hour) - Int(seal.hours) % hours_a_day) / hours_a_day

  @note_season(last_written_up, day)
  @note_life(day, Census(jar.world), losses)
  @note(day, :opened(jar.sealed_days()))
}

fn Diary.note_season(edit self, earlier_day: Int, day: Int) {
  if season_on(day) != season_on(earlier_day) { @note(day, :season(season_on(day))) }
}

fn Diary.note_life(edit self, day: Int, today: Census, losses: [Loss]) {
  earlier = @counts.last() else today
  if today.count(:snails) > earlier.count(:snails) { @note_if_news(day, :snail_hatched) }
  for kind in today.lost_since(earlier) {
    @note(day, :died_out(kind), cause: losses.first_where(loss => loss.kind == kind)?.cause)
  }
}

fn Diary.note_if_news(edit self, day: Int, event: Event) {
  if not @entries.any(entry => entry.event == event and entry.day > day - quiet_days) {
    @note(day, event)
  }
}

pub fn Entry.in_words(self) -> Text {
  match @event {
    :sealed => "The lid went on."
    :opened(days) => "The lid came off after {days.with_noun("sealed day", "sealed days")}."
    :milestone(days) => "{days.with_commas()} days without being opened!"
    :season(season) => "{season.label} came."
    :trouble(trouble) => "{remark_on(:trouble(trouble)).title}."
    :snail_hatched => "A snail hatched."
    :died_out(kind) => obituary(kind, @cause)
  }
}

pub fn obituary(kind: Kind, cause: read Cause?) -> Text {
  "The last {kind.one} {cause?.in_words() else "died"}."
}
