// What living things die of, and what their keeper could try next time.
import ./words { listed }

// An animal dies of the first of these that could kill it.
pub table Peril | words: Str  | remedy: Str {
  hunger        | "hunger"    | "Grow more plants to feed them, or start with fewer animals."
  thirst        | "thirst"    | "Add more water, and turn the dry side under the drips."
  heat          | "heat"      | "Shade the jar on hot days, or choose a cooler sill."
  stale_air     | "stale air" | "Give the plants more light, or use less soil, which takes oxygen."
  old_age       | "old age"   | "Keep them damp and well fed, so that they breed in time."
}

// A plant dies of all of these that hold on its patch.
pub table Hardship | words: Str  | remedy: Str {
  darkness         | "darkness"  | "Use less shade, or choose a brighter sill."
  dry_soil         | "dry soil"  | "Add more water, and turn the dry side under the drips."
  flooding         | "flooding"  | "Use less water, or more gravel for it to drain into."
  scorching        | "scorching" | "Shade the jar on hot days, or choose a cooler sill."
  mold             | "mold"      | "Keep more springtails to eat the mold, or use less water."
  snails           | "snails"    | "Start with fewer snails, or more plants."
}

pub type Cause = peril(Peril) | hardships(List<Hardship>)

pub fn Cause.in_words(self) -> Text {
  match self {
    :peril(peril) => "died of {peril.words}"
    :hardships([]) => "wasted away"
    :hardships(all) => "died of {listed(all.map(hardship => "{hardship.words}"), "and")}"
  }
}

pub fn Cause.remedy(self) -> Str {
  match self {
    :peril(peril) => peril.remedy
    :hardships([]) => "Give it more light, and more soil or animals to breathe out carbon."
    :hardships([first, ..]) => first.remedy
  }
}

expect Cause.hardships([]).in_words() == "wasted away"
