// The page's state, and all that a person can do to it. The saved terrarium is the only copy, so
// every tab shows the same jar.
import storage
import ./rules/terrarium { Terrarium }

var first_terrarium = Terrarium(:woodland, new_seed(), Clock.now())
live saved = storage.slot("terrarium", @first_terrarium)

pub live jar = @saved.value.jar

fn new_seed() -> u32 { u32(Random.below(1 << 32)) }
