// One thing that a keeper has done to a jar, with all that it takes to undo it.
import ./climate { Shade, Sill }
import ./jar { Jar }
import ./layout { Pane }
import ./tending { Change }

// Tells a jar from those that it replaced, even one that was planted from the same run. `number` is
// how many jars came before it.
pub data JarId { number: Int, seed: u32 }

pub type Act =
  | tended(change: Change, before: Jar, after: Jar)
  | turned(before: Pane, after: Pane)
  | shaded(before: Shade, after: Shade)
  | moved(before: Sill, after: Sill)

pub data Step { jar_id: JarId, act: Act }

pub fn Step.changed_nothing(self) -> Bool {
  match @act {
    :tended(_, before, after) => before == after
    :turned(before, after) => before == after
    :shaded(before, after) => before == after
    :moved(before, after) => before == after
  }
}

// Two turns as one, unless another tab has turned or replaced the jar between them.
pub fn Step.followed_by(self, later: Step) -> Step? {
  (:turned(start, paused), :turned(resumed, end)) = (@act, later.act) else return none
  if paused != resumed or @jar_id != later.jar_id { return none }
  Step { jar_id: @jar_id, act: :turned(start, end) }
}

pub fn Step.in_words(self) -> Text {
  match @act {
    :tended(:add(item, _), _, _) => "add {item.name}"
    :tended(:remove(item, _), _, _) => "remove {item.name}"
    :turned(_, _) => "turn"
    :shaded(_, _) => "change shade"
    :moved(_, _) => "change sill"
  }
}
