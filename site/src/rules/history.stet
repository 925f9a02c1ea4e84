// The steps that Undo has yet to take back.
import ./step { Planting, Step }

const most_steps = 10

// The newest comes last.
pub type History { steps: List<Step> }

pub fn History.new() -> History { History { steps: [] } }

// The step that Undo would take back. Those of an earlier jar are out of its reach.
pub fn History.latest(self, planting: Planting) -> Step? {
  step = try @steps.last()
  if step.planting == planting { step } else { none }
}

pub fn History.record(edit self, step: Step) {
  if step.changed_nothing() { return }
  @steps.push(step)
  if @steps.size > most_steps { _ = @steps.remove(0) }
}

pub fn History.drop_latest(edit self) { _ = @steps.pop() }
