// The buttons for all that's done from outside the jar: turning, shading, the pace and the lid.
import icons { Icon }
import ../keeper
import ../pace { Pace }
import ../questions
import ../rules/climate { Shade }

const eighth_of_a_turn = 3

pub view Turning() {
  <div class="control" role="group" aria-label="Turn">
    <span>"Turn"</span>
    <div class="segmented">
      <button aria-label="Turn left" on.click={keeper.turn(eighth_of_a_turn)}>
        <Icon name={icons.arrow_left}/>"Left"
      </button>
      <button on.click={keeper.turn(4 * eighth_of_a_turn)}>"Half turn"</button>
      <button aria-label="Turn right" on.click={keeper.turn(-eighth_of_a_turn)}>
        "Right"<Icon name={icons.arrow_right}/>
      </button>
    </div>
  </div>
}

pub view Shading() {
  <div class="control" role="group" aria-label="Shade">
    <span>"Shade"</span>
    <div class="segmented">
      for shade in Shade.all {
        <button aria-pressed={keeper.jar.setting.shade == shade} on.click={keeper.shade(shade)}>
          {shade.label}
        </button>
      }
    </div>
  </div>
}

pub view Pacing() {
  <div class="control" role="group" aria-label="Time">
    <span>"Time"</span>
    <div class="segmented">
      for choice in Pace.all {
        <button
          aria-pressed={pace.chosen == choice}
          data-tip={choice.meaning}
          on.click={pace.choose(choice)}
        >
          {choice.label}
        </button>
      }
    </div>
  </div>
}

pub view LidButton() {
  live is_sealed = keeper.jar.is_sealed()

  <button class="lid" class.primary={not @is_sealed} on.click={questions.handle_lid()}>
    if @is_sealed { "Lift the lid" } else { "Put the lid on" }
  </button>
}
