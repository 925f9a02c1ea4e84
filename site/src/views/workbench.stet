// What's shown while the lid is off: the things to put in, and the sills to choose from.
import icons { Icon }
import ../keeper
import ../questions
import ../rules/climate { Sill }
import ../rules/recipes { Recipe }
import ../rules/tending { Item }

table hint_for(item: Item) -> Str {
  :gravel      => "Stores what drains from the soil"
  :soil        => "Feeds plants, but uses up oxygen"
  :water       => "Most things like 55 to 80%"
  :moss        => "Likes damp and shade"
  :fern        => "Like light, hate floods"
  :springtails => "Eat mold and dead leaves"
  :snail       => "Eat dead leaves, then live ones"
}

table outlook_from(sill: Sill) -> Str {
  :north => "Cool and dim, with no direct sun. Winter is hard here."
  :east  => "Gentle morning sun. The forgiving choice."
  :south => "Sun all day. Fine in winter, but summer needs shade."
  :west  => "Strong afternoon sun. Watch out for heatwaves."
}

pub view Workbench() {
  <section>
    <h2>"Layer the ground"</h2>
    <ul>
      for item in [Item.gravel, Item.soil, Item.water] { <Supply item={item}/> }
    </ul>
  </section>
  <section>
    <h2>"Add some life"</h2>
    <ul>
      for item in [Item.moss, Item.fern, Item.springtails, Item.snail] { <Supply item={item}/> }
    </ul>
  </section>
  <section>
    <h2>"Choose a windowsill"</h2>
    <div class="segmented" role="group" aria-label="Windowsill">
      for sill in Sill.all {
        <button aria-pressed={keeper.jar.setting.sill == sill} on.click={keeper.move_to(sill)}>
          {sill.label}
        </button>
      }
    </div>
    <p class="hint">{outlook_from(keeper.jar.setting.sill)}</p>
  </section>
}

view Supply(item: Item) {
  <li>
    <span class="swatch swatch-{item.name}"></span>
    <div class="about">{item.label}<small class="hint">{hint_for(item)}</small></div>
    <button
      class="icon small"
      aria-label="Remove {item.name}"
      on.click={keeper.tend(:remove(item, none))}
    >
      <Icon name={icons.minus}/>
    </button>
    <output aria-label={item.label}>{item.amount_in(keeper.jar.world)}</output>
    <button
      class="icon small"
      aria-label="Add {item.name}"
      on.click={keeper.tend(:add(item, none))}
    >
      <Icon name={icons.plus}/>
    </button>
  </li>
}

pub view FreshStarts() {
  <div class="row hint" role="group" aria-label="New jar">
    "New jar:"
    for recipe in Recipe.all {
      <button class="link" on.click={questions.ask_to_start_over(recipe)}>{recipe.label}</button>
    }
  </div>
}
