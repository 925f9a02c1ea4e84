import ./recipes { Recipe }

expect Census(Recipe.woodland.world()).counts == [24, 3, 18, 2]
expect Census(Recipe.bog.world()).in_words() == "12 cushions of moss, 1 fern, 7 snails"
expect Census(Recipe.empty.world()).in_words() == "nothing alive"
expect Recipe.all.filter(recipe => Census(recipe.world()).has_every_kind()) == [:woodland]
