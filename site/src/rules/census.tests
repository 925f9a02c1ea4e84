import ./recipes { Recipe }

expect Census(Recipe.woodland.world()).counts == [24, 3, 18, 2]
expect Census(Recipe.bog.world()).in_words() == "12 cushions of moss, 1 fern, 7 snails"
expect Census(Recipe.empty.world()).in_words() == "nothing alive"
expect Recipe.all.filter(recipe => Census(recipe.world()).has_every_kind()) == [:woodland]

fn lack_of(counts: [u16; 4]) -> Text? { Census { counts }.lack_in_words() }

test lack_of {
  [1, 1, 1, 1] => none
  [0, 1, 1, 1] => "There's no moss"
  [1, 0, 1, 1] => "There are no ferns"
  [1, 1, 0, 0] => "There are no springtails or snails"
  [0, 0, 0, 0] => "There's no moss, and no ferns, springtails or snails"
}
