// All that the verdict says, and in what order: first any missing kinds, and then one finding.
import ./census { Census }
import ./jar { Jar }
import ./kind { Kind }
import ./plants { Plant }
import ./species { Species }
import ./troubles {
  Trouble, are_all_moldy, are_all_too_dry, moldy_kinds, thirsty_kinds, troubles_of,
}
import ./words { listed }

pub data Verdict { lack: Text?, heading: Text?, advice: Text, is_all_clear: Bool }

pub fn verdict_on(jar: Jar) -> Verdict {
  // Nobody is told that all is well while a whole kind is dying of thirst or mold.
  spec gives_a_warning = not result.is_all_clear and result.advice != ""
  claim every species: Species {
    if are_all_too_dry(species, jar.world) { gives_a_warning }
  }

  claim every plant: Plant {
    if are_all_moldy(plant, jar.world) { gives_a_warning }
  }

  // What it tells is the most urgent finding.
  spec told = remark_on(most_urgent(jar))
  claim result.advice == told.advice
  claim if told.has_heading { result.heading == told.title } else { result.heading is none }

  finding = most_urgent(jar)
  Remark { title, advice, has_heading } = remark_on(finding)
  Verdict {
    lack: lack_in_words(Census(jar.world))
      .map(lack => "{lack}, so this jar can't raise the record"),
    heading: if has_heading { title } else { none },
    advice,
    is_all_clear: finding is :all_clear_sealed | :all_clear_open,
  }
}

fn lack_in_words(census: Census) -> Text? {
  others = [Kind.ferns, :springtails, :snails].filter(kind => census.count(kind) == 0)
  if census.count(:moss) == 0 {
    if others.is_empty() {
      "There's no moss"
    } else {
      "There's no moss, and no {names(others, "or")}"
    }
  } else {
    if others.is_empty() { none } else { "There are no {names(others, "or")}" }
  }
}

pub type Finding =
  | stale_air_with_no_shade
  | trouble(Trouble)
  | dry_ground(List<Kind>)
  | harmful_mold(List<Kind>)
  | only_missing_kinds
  | all_clear_sealed
  | all_clear_open

fn most_urgent(jar: Jar) -> Finding {
  // Any trouble comes ahead of a whole kind's thirst or mold.
  claim if troubles_of(jar).first() is some(first) {
    if troubles_of(jar).has(:stale_air) and jar.setting.shade == :bare {
      result == :stale_air_with_no_shade
    } else {
      result == :trouble(first)
    }
  }

  troubles = troubles_of(jar)
  if troubles.has(:stale_air) and jar.setting.shade == :bare { return :stale_air_with_no_shade }
  if troubles.first() is some(trouble) { return :trouble(trouble) }
  thirsty = thirsty_kinds(jar.world)
  if not thirsty.is_empty() { return :dry_ground(thirsty) }
  moldy = moldy_kinds(jar.world)
  if not moldy.is_empty() { return :harmful_mold(moldy) }
  if not Census(jar.world).has_every_kind() { return :only_missing_kinds }
  if jar.is_sealed() { :all_clear_sealed } else { :all_clear_open }
}

// `title` is the verdict's heading, and a trouble's line in the diary. A finding that's only about
// missing kinds has no heading and isn't noted, since both of those name each kind themselves.
pub data Remark { title: Text, advice: Text, has_heading: Bool }

fn headed(title: Str, advice: Str) -> Remark { Remark { title, advice, has_heading: true } }

fn unheaded(title: Str, advice: Str) -> Remark { Remark { title, advice, has_heading: false } }

const stale_title = "The air is going stale"
const mold_advice = "Springtails eat it, and it fades on the dry side."

// The rows are in order of urgency.
pub table remark_on(finding: Finding) -> Remark {
  :stale_air_with_no_shade => headed(stale_title, "With no shade to remove, it takes an opening: let in fresh air, and try more plants.")
  :trouble(:no_plants)     => unheaded("There are no plants", "A world needs moss or ferns to make its oxygen.")
  :trouble(:no_animals)    => unheaded("There are no animals", "A world needs animals to clear up its fallen leaves.")
  :trouble(:stale_air)     => headed(stale_title, "Plants need more light to keep up with the breathing.")
  :trouble(:overheated)    => headed("The sun is scorching", "Thicker shade would cool the jar.")
  :trouble(:parched)       => headed("The soil is too dry", "Only more water will mend that.")
  :trouble(:waterlogged)   => headed("The soil is waterlogged", "Ferns drown unless there's gravel to drain into.")
  :trouble(:gloomy)        => headed("It's too dark", "The plants want less shade, or a brighter sill.")
  :trouble(:overgrazed)    => headed("The snails are taking over", "They're eating the plants that make their air.")
  :trouble(:moldy)         => headed("Mold is spreading", mold_advice)
  :trouble(:lopsided)      => headed("One side is drying out", "Turn the jar, so that the drips fall there.")
  :dry_ground(kinds)       => headed("The ground is too dry for the {names(kinds, "and")}", "Turn the dry side under the drips, or add more water.")
  :harmful_mold(kinds)     => headed("Mold is harming the {names(kinds, "and")}", mold_advice)
  :only_missing_kinds      => unheaded("", "")
  :all_clear_sealed        => headed("Nothing needs doing", "Come back whenever you like. Life goes on.")
  :all_clear_open          => headed("This looks promising", "Time stands still until the lid is on.")
}

fn names(kinds: [Kind], conjunction: Str) -> Text {
  listed(kinds.map(kind => "{kind.name}"), conjunction)
}
