import ./plants { Plant }
import ./species { Species }
import ./tending { Item }

expect Plant.all.map(plant => plant.kind()) + Species.all.map(species => species.kind()) == Kind.all
expect Item.all.filter_map(item => item.kind) == Kind.all
