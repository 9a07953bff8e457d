// A member's kiln loads: starting one, changing it and deleting it.
import calls { Edit, Seen }
import codec
import server/backend { After, Tx, User }
import ../share/glaze { Atmosphere, Cone }
import ../share/kiln { Details, max_loads }
import ./access
import ./state { Load, State }

// A load in brief, with its tiles' numbers.
pub data Summary { key id: Text, details: Details, firing: Text, numbers: List<Int> }

pub fn Summary.new(load_id: Str, load: Load) -> Summary {
  Summary {
    id: load_id,
    details: load.details,
    firing: glaze.firing_text(load.cone, load.atmosphere),
    numbers: load.tiles.map(tile => tile.number),
  }
}

export query mine(user: User, db: State) -> List<Summary> {
  access.loads(db, user).map(((key, load)) => Summary(key.1, load))
}

pub data NewLoad { details: Details, cone: Cone, atmosphere: Atmosphere }

// Returns the load's id. That isn't from `tx.new_id()`, which counts, or else the ids of challenges
// and photos would show everyone that a load had been started.
export mutation start(_: User, load: NewLoad) -> After<Starting, Text> {
  After(Starting { load_id: codec.hex(Random.bytes(16)), load })
}

data Starting { load_id: Text, load: NewLoad }

Starting is backend.Change {
  fn save(self, user: User, edit db: State, edit tx: Tx) -> Text {
    if db.loads.count_under(user.id) >= max_loads {
      fail calls.invalid("You can have {max_loads} loads. Delete one to make room.")
    }

    NewLoad { details, cone, atmosphere } = @load
    db.loads.insert((user.id, @load_id), Load { details, cone, atmosphere, made_at: tx.now })
    @load_id
  }
}

export mutation change(
  user: User,
  edit db: State,
  load_id: Text,
  details: Edit<Details>,
) -> Details {
  var load = access.load(db, user, load_id)
  load.details = details.over(load.details)
  db.loads.put((user.id, load_id), load)
  load.details
}

export mutation delete(user: User, edit db: State, load_id: Text, seen: Seen<Summary>) {
  seen.check_unchanged(Summary(load_id, access.load(db, user, load_id)))
  db.loads.remove((user.id, load_id))
}
