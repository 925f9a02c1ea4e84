// When a step can be taken back, and what that does to the jar.
import ./climate { Setting }
import ./jar { Jar, is_only_filled_with, is_only_set_to }
import ./refusal { Refusal }
import ./step { Act }

// Puts back only what the act changed, and only if that's still as the act left it. So it turns
// back no time, and erases nothing that was done in another tab.
pub fn take_back(edit jar: Jar, act: Act) {
  match act {
    :tended(_, before, after) => {
      // This comes first, since lifting the lid wouldn't help.
      if jar.hour != after.hour { fail Refusal.lived_since }
      if jar.is_sealed() { fail Refusal.sealed_since }
      if jar.world != after.world { fail Refusal.changed_since }
      jar.put_back(before)
    }
    :turned(before, after) => {
      if jar.setting.turn != after { fail Refusal.changed_since }
      jar.turn(before - after)
    }
    :shaded(before, after) => {
      if jar.setting.shade != after { fail Refusal.changed_since }
      jar.shade(before)
    }
    :moved(before, after) => {
      if jar.setting.sill != after { fail Refusal.changed_since }
      if jar.is_sealed() { fail Refusal.sealed_since }
      jar.move_to(before)
    }
  }
}

// The rest is for the terrarium's claims. It says the rules again on purpose, so that a slip in
// `take_back` can't change them too.

pub spec fn can_be_taken_back(act: Act, jar: Jar) -> Bool {
  match act {
    :tended(_, _, after) =>
      not jar.is_sealed() and jar.hour == after.hour and jar.world == after.world
    :turned(_, after) => jar.setting.turn == after
    :shaded(_, after) => jar.setting.shade == after
    :moved(_, after) => not jar.is_sealed() and jar.setting.sill == after
  }
}

// Whether what the act changed has been put back, and nothing else has been touched.
pub spec fn is_taken_back(act: Act, was: Jar, now: Jar) -> Bool {
  match act {
    :tended(_, before, _) => is_only_filled_with(before.world, was, now)
    :turned(turn, _) => is_only_set_to(Setting { ..was.setting, turn }, was, now)
    :shaded(shade, _) => is_only_set_to(Setting { ..was.setting, shade }, was, now)
    :moved(sill, _) => is_only_set_to(Setting { ..was.setting, sill }, was, now)
  }
}

// Whether the act is all that has happened to the jar.
pub spec fn is_act_between(act: Act, was: Jar, now: Jar) -> Bool {
  match act {
    :tended(_, from, to) =>
      identical(from, was) and identical(to, now) and is_only_filled_with(now.world, was, now)
    :turned(from, to) =>
      from == was.setting.turn and is_only_set_to(Setting { ..was.setting, turn: to }, was, now)
    :shaded(from, to) =>
      from == was.setting.shade and is_only_set_to(Setting { ..was.setting, shade: to }, was, now)
    :moved(from, to) =>
      from == was.setting.sill and is_only_set_to(Setting { ..was.setting, sill: to }, was, now)
  }
}
