// Lives a sealed jar's hours, and writes them up in the run's log, the diary and the record.
import ./census { Census }
import ./diary { Diary }
import ./jar { Jar }
import ./run { Run, is_up_to_date }
import ./world { has_all_four_kinds }

pub fn live_hours(edit jar: Jar, edit run: Run, edit diary: Diary, edit record: Int, hours: Int) {
  proved require jar.is_sealed() and is_up_to_date(run, jar)

  for lived in 0..hours {
    invariant if has_all_four_kinds(jar.world) { has_all_four_kinds(old jar.world) }
    invariant is_older_by(lived, old jar, jar)

    // The record and the run's log both keep step with the jar, hour by hour.
    invariant keeps_step(old record, record, old jar, jar) and is_up_to_date(run, jar)

    days_before = jar.sealed_days()
    news = jar.pass_hour()
    run.log_hour(jar, news)
    if jar.sealed_days() == days_before { continue }
    diary.write_up(jar, run.losses)
    if Census(jar.world).has_every_kind() { record = max(record, jar.sealed_days()) }
  }
}

// Whether the jar has lived just this many hours, as it would have by itself.
pub spec fn is_older_by(hours: Int, before: Jar, after: Jar) -> Bool {
  after.hour == before.hour + hours
    and after.setting == before.setting
    and identical(after, left_alone(before, hours))
}

// What a jar becomes with no diary or logbook to have a say.
spec fn left_alone(jar: Jar, hours: Int) -> Jar {
  if hours <= 0 { jar } else { an_hour_later(left_alone(jar, hours - 1)) }
}

fn an_hour_later(take jar: Jar) -> Jar {
  jar.pass_hour()
  jar
}

// Whether the record has followed the jar's count while it had all four kinds, and gone no further.
pub spec fn keeps_step(old_record: Int, record: Int, before: Jar, after: Jar) -> Bool {
  days = after.sealed_days()
  record <= max(old_record, days)
    and (has_all_four_kinds(before.world) or record == old_record)
    and if has_all_four_kinds(after.world) and days > before.sealed_days() { record >= days }
}
