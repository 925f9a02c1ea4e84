// Water, carbon and oxygen come in whole units, and no stock of them is ever negative. A full jar
// holds well under a million. The upper limit only keeps totals from overflowing.
pub type Units = Int where 0 <= it <= 1_000_000_000

// Moves up to `wanted` units from one stock to another, and returns how many went.
pub fn transfer(edit from: Units, edit to: Units, wanted: Int) -> ignorable Units {
  claim result == min(max(wanted, 0), old from)
  claim from == old from - result and to == old to + result

  moved = wanted.clamp(0, from)
  from -= moved
  to += moved
  moved
}
