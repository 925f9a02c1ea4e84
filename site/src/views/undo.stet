// The Undo button, and its keys.
import icons { Icon }
import widgets/shortcuts
import ../keeper

var listener = shortcuts.Listener()

// The page hears no keys while a dialog is open, which covers the questions and the logbook.
pub fn undo_on_shortcut(event: KeyEvent) {
  commands = [shortcuts.Command { id: (), label: "Undo", keys: "mod+z" }]
  if @listener.press(event, commands) is not none { keeper.undo() }
}

// It stands on the picture, which never scrolls away.
pub view UndoButton() {
  <button class="undo" disabled={keeper.latest_step is none} on.click={keeper.undo()}>
    <Icon name={icons.undo_2}/>
    if keeper.latest_step is some(step) {
      "Undo: "
      <small>{step.in_words()}</small>
    } else {
      "Undo"
    }
  </button>
}
