// Joins names as a sentence would, with `conjunction` before the last.
pub fn listed(names: [Text], conjunction: Str) -> Text {
  last = names.last() else return ""
  if names.size == 1 { return last }
  "{names[..names.size - 1].join(", ")} {conjunction} {last}"
}

expect listed(["moss"], "or") == "moss"
expect listed(["moss", "ferns"], "or") == "moss or ferns"
expect listed(["moss", "ferns", "snails"], "and") == "moss, ferns and snails"
