// The steps that Undo has yet to take back.
import ./step { JarId, Step }

const most_steps = 10

// The newest of `steps` comes last. `drag` is newer still, and is held apart while it can grow, so
// that one which ends where it began doesn't push out the oldest step.
pub type History { steps: List<Step>, drag: Step? = none }

pub fn History.new() -> History { History { steps: [] } }

// The step that Undo would take back. Those of an earlier jar are out of its reach.
pub fn History.latest(self, jar_id: JarId) -> Step? {
  claim if result is some(step) { step.jar_id == jar_id }

  step = if @drag is some(drag) and not drag.changed_nothing() { drag } else { try @steps.last() }
  if step.jar_id == jar_id { step } else { none }
}

pub fn History.record(edit self, step: Step) {
  claim if step.changed_nothing() {
    identical(self, old self)
  } else {
    @latest(step.jar_id) == step
  }

  if step.changed_nothing() { return }
  @close_drag()
  @keep(step)
}

// Adds a turn to the drag that's under way, or begins one with it.
pub fn History.record_drag(edit self, turn: Step) {
  whole = @drag?.followed_by(turn)
  if whole is none { @close_drag() }
  @drag = whole else turn
}

// Whatever is dragged after this is another step.
pub fn History.close_drag(edit self) {
  if @drag.take() is some(drag) and not drag.changed_nothing() { @keep(drag) }
}

pub fn History.drop_latest(edit self) {
  @close_drag()
  _ = @steps.pop()
}

fn History.keep(edit self, step: Step) {
  @steps.push(step)
  if @steps.size > most_steps { _ = @steps.remove(0) }
}
