// The Undo button. It stands on the picture, which never scrolls away.
import icons { Icon }
import ../keeper

pub view UndoButton() {
  <button class="undo" disabled={keeper.latest_step is none} on.click={keeper.undo()}>
    <Icon name={icons.undo_2}/>
    if keeper.latest_step is some(step) {
      "Undo: "
      <small>{step.in_words()}</small>
    } else {
      "Undo"
    }
  </button>
}
