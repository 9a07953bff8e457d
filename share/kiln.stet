// What a member says about a kiln load.
import ./glaze { Grams, Name }

pub const max_loads = 10
pub const max_tiles = 40

// The part of a load that can change. `batch` is how much is mixed for each tile.
pub data Details { name: Name, batch: Grams }
