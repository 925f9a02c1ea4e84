// Why something that a person asked for wasn't done, as the notice tells them.
pub table Refusal | reason: Str {
  // Adding and removing.
  no_room         | "There's no room for any more of that."
  none_left       | "There's none of that to take out."
  no_soil         | "Put some soil in first."
  already_growing | "That's already growing there."
  soil_in_use     | "Things are living in that last scoop of soil."
  // The lid.
  lid_on          | "Lift the lid first."
  count_went_up   | "The count has gone up since you were asked, so the lid is still on."
  // Plant it again.
  run_gone        | "That run is no longer in the logbook."
  start_unknown   | "That run's start is unknown, so it can't be planted again."
  // Undo.
  sealed_since    | "That can't be undone while the lid is on."
  lived_since     | "That can't be undone, because the jar has lived on since then."
  changed_since   | "That can't be undone, because the jar has since been changed in another tab."
}
