// The count of sealed days, and the record, which shows with the lid off too.
import ../keeper
import ../rules/weather { hours_a_day, season_on, weather_on }

pub view SealedDays() {
  live days = keeper.jar.sealed_days()

  <div class="count">
    <strong>{@days.with_commas()}</strong>
    <div>
      <h2>
        if @days == 1 { "day sealed" } else { "days sealed" }
      </h2>
      <Conditions/>
      <Record/>
    </div>
  </div>
}

view Conditions() {
  live day = keeper.jar.day()
  live outside = "{season_on(@day).label}, {weather_on(@day, keeper.jar.seed).label}"
  live hour = Int(keeper.jar.hour) % hours_a_day
  live degrees = (keeper.jar.climate().air_warmth() + 5) / 10

  <p class="hint conditions">"{@outside} · {@hour.zero_pad(2)}:00 · {@degrees} °C inside"</p>
}

pub view Record() {
  <p class="hint record">
    "Best with all four kinds alive: {keeper.record.with_noun("day", "days")}"
  </p>
}
