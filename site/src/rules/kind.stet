// The four kinds of life, and what they're called. A Plant says how one of them grows, a Species
// how one lives, and an Item how one is put in the jar. Each of those has its `kind`.

// `name` is the kind as a whole, as in "the moss" or "the snails". `one` and `many` go with a
// number.
pub table Kind | label: Str    | one: Str          | many: Str {
  moss         | "Moss"        | "cushion of moss" | "cushions of moss"
  ferns        | "Ferns"       | "fern"            | "ferns"
  springtails  | "Springtails" | "springtail"      | "springtails"
  snails       | "Snails"      | "snail"           | "snails"
}
