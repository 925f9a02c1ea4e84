import ./helpers { finish_run, seal_for, woodland }
import ./step { Step }
import ./tending { Change, Item }
import ./terrarium { Terrarium }

fn expect_refusal(take terrarium: Terrarium, step: Step, refusal: Refusal) {
  before = copy terrarium
  terrarium.undo(step) catch found {
    expect found == refusal and terrarium == before
    return
  }

  panic("the step was undone")
}

test "a woodland whose snail is put back lasts its 314 days, and loses its last snail in hour 7,548" {
  var terrarium = woodland()
  terrarium.undo(terrarium.tend(:remove(:snail, none)))
  expect terrarium == woodland()
  seal_for(edit terrarium, 7547)
  expect terrarium.jar.world.population(:snail) > 0
  terrarium.pass_hours(1)
  expect terrarium.jar.world.population(:snail) == 0 and terrarium.record == 314
}

test "whatever is added to a grown jar or taken from it, Undo leaves it as it was" {
  var terrarium = woodland()
  finish_run(edit terrarium, 20 * 24)
  grown = copy terrarium
  for item in Item.all {
    for change in [Change.add(item, none), :remove(item, none)] {
      step = terrarium.tend(change)
      expect terrarium != grown
      terrarium.undo(step)
      expect terrarium == grown
    }
  }
}

test "a sealed jar is turned back and unshaded from now on, and keeps the days that it has lived" {
  var terrarium = woodland()
  shading = terrarium.shade(:lace)
  seal_for(edit terrarium, 30)
  turning = terrarium.turn(-3)
  terrarium.pass_hours(30)

  var by_hand = copy terrarium
  by_hand.turn(3)
  by_hand.shade(:bare)
  terrarium.undo(turning)
  terrarium.undo(shading)
  expect terrarium == by_hand and terrarium.jar.sealed_days() == 2
}

test "a removal or a move waits for the lid to come off" {
  var terrarium = woodland()
  step = if each(true, false) {
    terrarium.tend(:remove(:fern, none))
  } else {
    terrarium.move_to(:west)
  }

  seal_for(edit terrarium, 0)
  expect_refusal(terrarium, step, :sealed_since)
  terrarium.lift_lid(0)
  terrarium.undo(step)
  expect terrarium.jar == woodland().jar
}

test "once the jar has lived an hour, a removal can't be undone with the lid on or off, but a move can" {
  var terrarium = woodland()
  removal = terrarium.tend(:remove(:fern, none))
  move = terrarium.move_to(:west)
  seal_for(edit terrarium, 1)
  expect_refusal(terrarium, removal, :lived_since)
  terrarium.lift_lid(0)
  expect_refusal(terrarium, removal, :lived_since)
  terrarium.undo(move)
  expect terrarium.jar.setting.sill == :east and terrarium.jar.hour == 11
}

test "a step isn't undone over a later change to the same thing" {
  var terrarium = woodland()
  steps = [
    terrarium.tend(:remove(:snail, none)),
    terrarium.turn(1),
    terrarium.shade(:lace),
    terrarium.move_to(:west),
  ]

  terrarium.tend(:add(:moss, none))
  terrarium.turn(1)
  terrarium.shade(:linen)
  terrarium.move_to(:north)
  for step in steps { expect_refusal(terrarium, step, :changed_since) }
}

test "a step isn't undone in another jar, even one that's just like its own" {
  var terrarium = woodland()
  step = terrarium.shade(:lace)
  finish_run(edit terrarium, 24)
  if each(true, false) { terrarium.plant_again(1) } else { terrarium.start_over(:woodland, 1) }
  terrarium.shade(:lace)
  expect_refusal(terrarium, step, :changed_since)
}
