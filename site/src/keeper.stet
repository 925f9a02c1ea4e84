// The page's state, and all that a person can do to it. The saved terrarium is the only copy, so
// every tab shows the same jar.
import storage
import widgets/dialog
import widgets/toasts
import ./rules/census { Census }
import ./rules/climate { Sill }
import ./rules/recipes { Recipe }
import ./rules/tending { Change }
import ./rules/terrarium { Terrarium }

var first_terrarium = Terrarium(:woodland, new_seed(), Clock.now())
live saved = storage.slot("terrarium", @first_terrarium)

pub live jar = @saved.value.jar
pub live census = Census(@jar.world)

fn new_seed() -> u32 { u32(Random.below(1 << 32)) }

pub fn tend(change: Change) {
  @saved.change(it => it.tend(change)) catch refusal { toasts.show(refusal.reason) }
}

pub fn move_to(sill: Sill) { @saved.change(it => it.jar.move_to(sill)) }

pub action ask_to_start_over(recipe: Recipe) {
  skip if running

  detail = "This jar and its diary will be gone. Your record is kept."
  if await dialog.confirm(
    "Start a new jar?",
    detail: detail,
    accept: "Start over",
    is_destructive: true,
  ) {
    start_over(recipe)
  }
}

pub fn start_over(recipe: Recipe) {
  seed = new_seed()
  @saved.change(it => it.start_over(recipe, seed))
}
