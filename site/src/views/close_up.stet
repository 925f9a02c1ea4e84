// A card about one patch of ground. While the lid is off, things can be put there or taken away.
import icons { Icon }
import ../keeper
import ../rules/layout { Spot }
import ../rules/plants { Plant }
import ../rules/species { Species }
import ../rules/steering { Need, need_of }
import ../rules/tending { Item }
import ../rules/world { World }

table dampness(moisture: Int) -> Str {
  0..=44   => "Dry"
  45..=69  => "Moist"
  70..=100 => "Damp"
  else     => "Waterlogged"
}

table mood(need: Need) -> Str {
  :moisture => "thirsty"
  :food     => "hungry"
  :nothing  => "contented"
}

fn sights(world: World, spot: Spot) -> Text {
  patch = world.patches[spot]
  var seen = List<Text>()
  if patch.moss > 0 {
    seen.push("moss ({patch.moss * 100 / Plant.moss.full_size}% grown)")
  }

  if patch.fern > 0 {
    seen.push("a fern ({patch.fern * 100 / Plant.fern.full_size}% grown)")
  }

  for species in Species.all {
    for need in Need.all {
      count =
        world.animals.count(it => it.spot == spot and it.species == species and need_of(it) == need)
      (one, many) = ("{mood(need)} {species.kind().one}", "{mood(need)} {species.kind().many}")
      if count > 0 { seen.push(count.with_noun(one, many)) }
    }
  }

  if patch.litter > 0 { seen.push("fallen leaves") }
  if patch.mold > 0 { seen.push("mold") }
  if seen.is_empty() { "Nothing is here." } else { "Here: {seen.join(", ")}." }
}

pub view CloseUp(spot: Spot, on.close) {
  live world = keeper.jar.world
  live moisture = @world.moisture_at(spot)
  live residents =
    @world.animals.filter(animal => animal.spot == spot).map(animal => animal.species)

  <aside aria-label="This patch">
    <div class="heading">
      <strong>"{dampness(@moisture)} ground, {@moisture}%"</strong>
      <button class="icon ghost small" aria-label="Close" on.click={on.close()}>
        <Icon name={icons.x}/>
      </button>
    </div>
    <p class="hint">{sights(@world, spot)}</p>
    if not keeper.jar.is_sealed() {
      <div class="choices">
        <Choice item={:moss} spot={spot} is_here={@world.patches[spot].moss > 0}/>
        <Choice item={:fern} spot={spot} is_here={@world.patches[spot].fern > 0}/>
        <Choice item={:springtails} spot={spot} is_here={@residents.has(:springtail)}/>
        <Choice item={:snail} spot={spot} is_here={@residents.has(:snail)}/>
      </div>
    }
  </aside>
}

view Choice(item: Item, spot: Spot, is_here: Bool) {
  <button
    class="small"
    aria-label={if is_here { "Take {item.name} from here" } else { "Put {item.name} here" }}
    on.click={keeper.tend(if is_here { :remove(item, spot) } else { :add(item, spot) })}
  >
    <Icon name={if is_here { icons.minus } else { icons.plus }}/>
    {item.name}
  </button>
}
