import ./climate { Shade, Sill }
import ./helpers { woodland }
import ./jar { Jar }
import ./recipes { Recipe }
import ./tending { Change }
import ./terrarium { Terrarium }

// Returns false if there's nothing to undo.
fn undo(edit terrarium: Terrarium, edit history: History) -> Bool {
  terrarium.undo(history.latest(terrarium.jar_id()) else return false)
  history.drop_latest()
  true
}

fn drag(edit terrarium: Terrarium, edit history: History, moves: [Panes]) {
  history.close_drag()
  for panes in moves { history.record_drag(terrarium.turn(panes)) }
}

type Panes = Int where -2 <= it <= 2
type Moves = List<Panes> where it.size <= 4

type Deed = tend(Change) | turn(i8) | drag(Moves) | shade(Shade) | move_to(Sill) | undo

test "with the lid off, Undo goes back through the last ten jars that differed" (
  first_deeds: List<Deed>,
  new_jar: Recipe?,
  later_deeds: List<Deed>,
) {
  var terrarium = woodland(), history = History(), earlier = List<Jar>()
  for at, deed in first_deeds + later_deeds + List.filled(11, Deed.undo) {
    if at == first_deeds.size and new_jar is some(recipe) {
      terrarium.start_over(recipe, 1)
      earlier.clear()
    }

    before = copy terrarium.jar
    match deed {
      :tend(change) => history.record(terrarium.tend(change)) catch _ { continue }
      :turn(panes) => history.record(terrarium.turn(panes))
      :drag(moves) => drag(edit terrarium, edit history, moves)
      :shade(shade) => history.record(terrarium.shade(shade))
      :move_to(sill) => history.record(terrarium.move_to(sill))
      :undo => {
        expect undo(edit terrarium, edit history) == not earlier.is_empty()
        expect terrarium.jar == (earlier.pop() else before)
        continue
      }
    }

    if terrarium.jar != before { earlier.push(before) }
    if earlier.size == 11 { _ = earlier.remove(0) }
  }
}

test "a drag pushes out the oldest of ten steps only if it leaves the jar turned" {
  var terrarium = woodland(), history = History()
  for _ in 0..10 { history.record(terrarium.turn(1)) }
  (way_back, turn_left) = each((-2, 0), (-1, 1))
  drag(edit terrarium, edit history, [2, way_back])
  for _ in 0..10 { expect undo(edit terrarium, edit history) }
  expect not undo(edit terrarium, edit history) and terrarium.jar.setting.turn == turn_left
}

test "a drag is one turn even as the hours pass, but doesn't take in another tab's" {
  var terrarium = woodland(), history = History()
  terrarium.put_lid_on(Clock.now())
  history.record_drag(terrarium.turn(1))
  terrarium.turn(12)
  for _ in 0..3 {
    history.record_drag(terrarium.turn(1))
    terrarium.pass_hours(1)
  }

  expect undo(edit terrarium, edit history) and terrarium.jar.setting.turn == 13
}

test "Undo in the middle of a drag takes back the drag so far, and the rest is another step" {
  var terrarium = woodland(), history = History()
  history.record(terrarium.shade(:lace))
  drag(edit terrarium, edit history, [1, 1])
  expect undo(edit terrarium, edit history) and terrarium.jar.setting.turn == 0
  history.record_drag(terrarium.turn(1))
  expect undo(edit terrarium, edit history) and terrarium.jar.setting.shade == :lace
  expect undo(edit terrarium, edit history) and terrarium == woodland()
}
