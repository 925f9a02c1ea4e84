import widgets/dialog
import widgets/toasts
import widgets/tooltips
import ./keeper
import ./pace
import ./rules/terrarium { Terrarium }
import ./views/controls { LidButton, Pacing, Shading, Turning }
import ./views/count { Record, SealedDays }
import ./views/logbook { LogbookButton, LogbookSheet }
import ./views/readings { Readings }
import ./views/stage { Stage }
import ./views/undo { undo_on_shortcut }
import ./views/verdict { Verdict }
import ./views/workbench { FreshStarts, Workbench }

// None of these can be undone, so each needs a yes.
claim before keeper.lift_lid(_) { dialog.confirm returned true }
claim before keeper.start_over(_) { dialog.confirm returned true }
claim before keeper.plant_again(_) { dialog.confirm returned true }

// There's no other way to open the jar or to replace it. `pace.choose` saves only the pace.
claim never uses Terrarium.lift_lid except [keeper.lift_lid]
claim never uses Terrarium.start_over except [keeper.start_over]
claim never uses Terrarium.plant_again except [keeper.plant_again]

claim never uses Storage.set except [keeper.save, keeper.lift_lid, pace.choose]

// What a person does takes effect now, and never reaches back into time that they were away.
claim before Terrarium.turn(_, _) { keeper.catch_up() called }
claim before Terrarium.shade(_, _) { keeper.catch_up() called }
claim before Terrarium.undo(_, _) { keeper.catch_up() called }
claim before Terrarium.lift_lid(_, _) { keeper.catch_up() called }

view Page() {
  <main class="page" on.keydown={undo_on_shortcut(event)}>
    <Stage/>
    <div class="notebook">
      <SavingProblem/>
      if keeper.jar.is_sealed() { <LidOn/> } else { <LidOff/> }
      <footer>
        <Verdict/>
        <LidButton/>
      </footer>
    </div>
    <LogbookSheet/>
    <dialog.ConfirmDialog/>
    <toasts.ToastList/>
    <tooltips.Tooltips/>
  </main>
}

view SavingProblem() {
  if keeper.has_saving_failed {
    <p class="alert warning" role="alert">
      "This browser isn't saving the jar, so changes last only until you leave."
    </p>
  } else if keeper.is_save_unreadable {
    <p class="alert warning" role="alert">
      "Your saved jar couldn't be read, so here's a new one."
    </p>
  }
}

view LidOff() {
  <header>
    <div class="title"><h1>"Put the Lid On"</h1><LogbookButton/></div>
    <p class="hint">"Plant a little world. How long can it run without being opened?"</p>
    if keeper.record > 0 { <Record/> }
    <FreshStarts/>
  </header>
  <Workbench/>
  <div class="controls">
    <Shading/>
    <Turning/>
  </div>
}

view LidOn() {
  <header>
    <div class="title"><h1 class="modest">"Put the Lid On"</h1><LogbookButton/></div>
    <SealedDays/>
  </header>
  <div class="controls">
    <Pacing/>
    <Shading/>
    <Turning/>
  </div>
  <Readings/>
}
