// The logbook, which opens over the page whether the lid is on or off.
import icons { Icon }
import widgets/dialog
import ../keeper
import ../questions
import ../rules/climate { Shade }
import ../rules/diary { obituary }
import ../rules/jar { Jar }
import ../rules/run { Run }
import ../rules/species { Species }
import ../rules/tending { Item }

table under(shade: Shade) -> Str {
  :bare  => "with no shade"
  :lace  => "under lace"
  :linen => "under linen"
}

type Standing = in_progress | finished | best

var is_open = false

pub fn close_logbook() { @is_open = false }

pub view LogbookButton() {
  <button class="small" on.click={@is_open = true}>
    <Icon name={icons.book_open}/>"Logbook"
  </button>
}

pub view LogbookSheet() {
  if @is_open {
    <dialog.Sheet
      side={:right}
      class="logbook"
      aria-label="Logbook of runs"
      on.close={close_logbook()}
    >
      <div class="heading top">
        <h2>"Logbook"</h2>
        <button class="icon ghost" aria-label="Close the logbook" on.click={close_logbook()}>
          <Icon name={icons.x}/>
        </button>
      </div>
      <Runs/>
    </dialog.Sheet>
  }
}

view Runs() {
  live best = keeper.logbook.best()

  if keeper.run_in_progress is some(run) { <RunPage run={run} standing={:in_progress}/> }
  for run in keeper.logbook.runs {
    <RunPage run={run} standing={if run.number == @best { :best } else { :finished }}/>
  }

  <p class="hint">
    if keeper.run_in_progress is none and keeper.logbook.runs.is_empty() {
      "There are no runs yet. Put the lid on to start one. "
    }
    "A run is kept if it lasts a day. The logbook has room for the eight latest, and the best."
  </p>
}

view RunPage(run: Run, standing: Standing) {
  <article id="run-{run.number}">
    <div class="heading">
      <h3>"Run {run.number}"</h3>
      if standing == :in_progress { <span class="badge">"In progress"</span> }
      if standing == :best { <span class="badge primary">"Best"</span> }
    </div>
    <p class="lasted">
      <b>"{run.days.with_noun("sealed day", "sealed days")}. "</b>
      if run.full_days is some(days) {
        "All four kinds lasted {days.with_noun("day", "days")}."
      } else {
        "How long all four kinds lasted is unknown."
      }
    </p>
    match run.start {
      :planted(jar) => <StartingJar jar={jar}/>
      :unknown(days) => <p class="start hint">
        "Its start is unknown, so it can't be planted again. It's logged from day {(days + 1).with_commas()}."
      </p>
    }
    if not run.losses.is_empty() {
      <ol>
        for loss in run.losses {
          <li>
            <span class="hint day">"Day {loss.day.with_commas()}"</span>
            <div>
              <p class="loss">{obituary(loss.kind, loss.cause)}</p>
              <p class="hint remedy">"Next time: {loss.cause.remedy()}"</p>
            </div>
          </li>
        }
      </ol>
    }
    <div>
      for species in Species.all {
        <p class="tally"><b>"{species.kind().label}: "</b>{run.tally(species).in_words()}</p>
      }
    </div>
    if standing != :in_progress and run.start is :planted(_) { <PlantAgain number={run.number}/> }
  </article>
}

view PlantAgain(number: Int) {
  <div class="row">
    <button
      aria-label="Plant it again: run {number}"
      disabled={keeper.jar.is_sealed()}
      on.click={questions.ask_to_plant_again(number)}
    >
      <Icon name={icons.sprout}/>"Plant it again"
    </button>
    if keeper.jar.is_sealed() { <span class="hint">"Lift the lid first."</span> }
  </div>
}

view StartingJar(jar: Jar) {
  <p class="start hint">
    "Sealed on the {jar.setting.sill.label} sill, {under(jar.setting.shade)}."
  </p>
  <ul>
    for item in Item.all {
      <li>
        <span class="swatch swatch-{item.name}"></span>
        <span>"{item.label} "<b>{item.amount_in(jar.world)}</b></span>
      </li>
    }
  </ul>
}
