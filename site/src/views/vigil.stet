// What's shown while the lid is on: the count of days, and all that can be done from outside.
import icons { Icon }
import ../keeper
import ../pace { Pace }
import ../questions
import ../rules/climate { Shade }
import ../rules/verdict { verdict_on }
import ../rules/weather { hours_a_day, season_on, weather_on }

const eighth_of_a_turn = 3

pub view SealedDays() {
  live days = keeper.jar.sealed_days()

  <div class="count">
    <strong>{@days.with_commas()}</strong>
    <div>
      <h2>
        if @days == 1 { "day sealed" } else { "days sealed" }
      </h2>
      <Conditions/>
      <Record/>
    </div>
  </div>
}

view Conditions() {
  live day = keeper.jar.day()
  live outside = "{season_on(@day).label}, {weather_on(@day, keeper.jar.seed).label}"
  live hour = Int(keeper.jar.hour) % hours_a_day
  live degrees = (keeper.jar.climate().air_warmth() + 5) / 10

  <p class="hint conditions">"{@outside} · {@hour.zero_pad(2)}:00 · {@degrees} °C inside"</p>
}

pub view Record() {
  <p class="hint record">
    "Best with all four kinds alive: {keeper.record.with_noun("day", "days")}"
  </p>
}

pub view Turning() {
  <div class="control" role="group" aria-label="Turn">
    <span>"Turn"</span>
    <div class="segmented">
      <button aria-label="Turn left" on.click={keeper.turn(eighth_of_a_turn)}>
        <Icon name={icons.arrow_left}/>"Left"
      </button>
      <button on.click={keeper.turn(4 * eighth_of_a_turn)}>"Half turn"</button>
      <button aria-label="Turn right" on.click={keeper.turn(-eighth_of_a_turn)}>
        "Right"<Icon name={icons.arrow_right}/>
      </button>
    </div>
  </div>
}

pub view Shading() {
  <div class="control" role="group" aria-label="Shade">
    <span>"Shade"</span>
    <div class="segmented">
      for shade in Shade.all {
        <button aria-pressed={keeper.jar.setting.shade == shade} on.click={keeper.shade(shade)}>
          {shade.label}
        </button>
      }
    </div>
  </div>
}

pub view Pacing() {
  <div class="control" role="group" aria-label="Time">
    <span>"Time"</span>
    <div class="segmented">
      for choice in Pace.all {
        <button
          aria-pressed={pace.chosen == choice}
          data-tip={choice.meaning}
          on.click={pace.choose(choice)}
        >
          {choice.label}
        </button>
      }
    </div>
  </div>
}

pub view Verdict() {
  live verdict = verdict_on(keeper.jar)

  <p class="verdict" class.troubled={not @verdict.is_all_clear} role="status">
    if @verdict.lack is some(lack) { <span class="lack">"{lack}. "</span> }
    if @verdict.heading is some(heading) { <strong>"{heading}. "</strong> }
    {@verdict.advice}
  </p>
}

pub view LidButton() {
  live is_sealed = keeper.jar.is_sealed()

  <button class="lid" class.primary={not @is_sealed} on.click={questions.handle_lid()}>
    if @is_sealed { "Lift the lid" } else { "Put the lid on" }
  </button>
}
