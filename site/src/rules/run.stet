// The log of one run, from the lid going on until it's lifted.
import ./animals { Death, Turnover }
import ./causes { Cause, Peril }
import ./census { Census }
import ./jar { Jar }
import ./kind { Kind }
import ./nature { News }
import ./plants { Withering }
import ./species { Species }
import ./weather { hours_a_day }
import ./words { listed }
import ./world { World }

pub type OpenJar = Jar where not it.is_sealed()

// `planted` is the jar as it stood when the lid went on. A run that was already sealed in an older
// save has no such thing, and has only been logged since it had that many sealed days.
pub type Start = planted(OpenJar) | unknown(logged_after_days: Int)

// `day` is the sealed day, and hours 1 to 24 are day 1.
pub data Loss { key kind: Kind, day: Int, cause: Cause }

// One species' numbers. `died` has a count for each Peril, in order.
pub data Tally { at_start: u32, born: u32 = 0, died: [u32; 5] = [0; 5] }

pub fn Tally.died_of(self, peril: Peril) -> Int { @died[Int(peril)] }

pub fn Tally.alive(self) -> Int { Int(@at_start) + @born - @died.sum(count => Int(count)) }

pub fn Tally.in_words(self) -> Text {
  perils = Peril.all.filter(peril => @died_of(peril) > 0)
  deaths = perils.map(peril => {
    verb = if peril == perils[0] { "died of" } else { "of" }
    "{@died_of(peril).with_commas()} {verb} {peril.words}"
  })

  births = if @born == 0 { "none" } else { Int(@born).with_commas() }
  "{births} born, {if deaths.is_empty() { "none died" } else { listed(deaths, "and") }}"
}

// `full_days` is how many sealed days ended with all four kinds alive. It's none if a kind had gone
// before the log began. `tallies` has one for each Species, in order.
pub data Run {
  key number: Int,
  start: Start,
  days: Int,
  full_days: Int?,
  tallies: [Tally; 2],
  losses: List<Loss> = [],
}

// Begins a log, for a jar that's about to be sealed or that already is.
pub fn Run.new(number: Int, jar: Jar) -> Run {
  claim result.number == number and is_up_to_date(result, jar)
  claim if not jar.is_sealed() { result.start is :planted(start) and identical(start, jar) }
  claim if jar.is_sealed() { result.start is :unknown(_) }
  claim every species: Species {
    result.tally(species).at_start == jar.world.population(species)
  }

  days = jar.sealed_days()
  Run {
    number,
    start: if jar.is_sealed() { :unknown(days) } else { :planted(jar) },
    days,
    full_days: if days == 0 or Census(jar.world).has_every_kind() { days } else { none },
    tallies: [
      Tally { at_start: u32(jar.world.population(:springtail)) },
      Tally { at_start: u32(jar.world.population(:snail)) },
    ],
  }
}

pub fn Run.tally(self, species: Species) -> Tally { @tallies[Int(species)] }

// Whether the run has the jar's count, and its books balance: each species' number at the start,
// plus its births, less its deaths, is the number alive.
pub spec fn is_up_to_date(run: Run, jar: Jar) -> Bool {
  run.days == jar.sealed_days()
    and run.tally(:springtail).alive() == jar.world.population(:springtail)
    and run.tally(:snail).alive() == jar.world.population(:snail)
}

// Whether two logs are of the same run, with the same beginning.
pub spec fn began_alike(one: Run, other: Run) -> Bool {
  one.number == other.number
    and identical(one.start, other.start)
    and every species: Species { one.tally(species).at_start == other.tally(species).at_start }
}

// `jar` has just lived the hour that `news` is from.
pub fn Run.log_hour(edit self, jar: Jar, news: News) {
  claim began_alike(old self, self) and @days == jar.sealed_days()
  claim every species: Species {
    @tally(species).alive() == old @tally(species).alive() + news.turnover.gain(species)
  }

  @count(news.turnover)

  day = Int(jar.seal?.hours else 0).ceil_div(hours_a_day)
  for Withering { plant, hardships } in news.witherings {
    @note_if_last(Loss { kind: plant.kind(), day, cause: :hardships(hardships) }, jar.world)
  }

  for Death { species, peril } in news.turnover.deaths {
    @note_if_last(Loss { kind: species.kind(), day, cause: :peril(peril) }, jar.world)
  }

  if jar.sealed_days() == @days { return }
  @days = jar.sealed_days()
  if Census(jar.world).has_every_kind() { @full_days = @days }
}

fn Run.count(edit self, turnover: Turnover) {
  claim every species: Species {
    @tally(species).alive() == old @tally(species).alive() + turnover.gain(species)
  }

  for species in turnover.births { @tallies[Int(species)].born += 1 }
  for death in turnover.deaths { @tallies[Int(death.species)].died[Int(death.peril)] += 1 }
}

// If a kind's last few die together, the first one's cause stands for them all.
fn Run.note_if_last(edit self, loss: Loss, world: World) {
  if Census(world).count(loss.kind) == 0 and not @losses.any(it => it.kind == loss.kind) {
    @losses.push(loss)
  }
}
