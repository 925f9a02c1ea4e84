// The questions that come before anything that can't be undone. Each ignores a second press while
// it's being asked.
import widgets/dialog
import ./keeper
import ./rules/recipes { Recipe }
import ./views/logbook { close_logbook }

pub action ask_to_start_over(recipe: Recipe) {
  skip if running

  if await agrees_to_lose_the_jar("Start a new jar?", "Start over") { keeper.start_over(recipe) }
}

// The logbook closes, to show the jar that it has brought back.
pub action ask_to_plant_again(number: Int) {
  skip if running

  is_agreed = await agrees_to_lose_the_jar("Plant run {number} again?", "Plant it")
  if is_agreed and keeper.plant_again(number) { close_logbook() }
}

fn agrees_to_lose_the_jar(question: Str, yes: Str) -> Bool {
  detail = "This jar and its diary will be gone. Your record and logbook are kept."
  await dialog.confirm(question, detail: detail, accept: yes, is_destructive: true)
}

// The lid goes on at once, but comes off only after a yes.
pub fn handle_lid() {
  if keeper.jar.is_sealed() { ask_to_lift_lid() } else { keeper.put_lid_on() }
}

pub action ask_to_lift_lid() {
  skip if running

  days = keeper.jar.sealed_days()
  count = days.with_noun("sealed day", "sealed days")
  detail = "Fresh air gets in and you can replant, but the count of {count} goes back to zero."
  if await dialog.confirm(
    "Lift the lid?",
    detail: detail,
    accept: "Lift it",
    decline: "Leave it on",
    is_destructive: true,
  ) {
    keeper.lift_lid(days)
  }
}
