// Moving a tile to another kiln load. It keeps its number, which is written on the clay.
import calls
import server/backend { Now, Tx, User }
import ../share/glaze { firing_text }
import ../share/kiln { max_tiles }
import ./access
import ./audit
import ./loading { Offer }
import ./loads { Summary }
import ./state { Load, LoadKey, State, Tile }

// Both loads are saved in one change, so the tile is never on both or on neither.
export mutation move(
  user: User,
  edit db: State,
  edit tx: Tx,
  load_id: Text,
  number: Int,
  target_id: Text,
) {
  spec from = (user.id, load_id)
  spec to = (user.id, target_id)

  // Only a waiting tile moves, and only to another load that has room and the same firing.
  claim if succeeds {
    load_id != target_id
      and ((old db).loads.row(from), (old db).loads.row(to)) is (some(source), some(onto))
      and (onto.cone, onto.atmosphere) == (source.cone, source.atmosphere)
      and onto.tiles.size < 40
      and any it in source.tiles {
        it.number == number and audit.may_test(old db, user, it.challenge_id, it.entry, tx.now)
      }
  }

  // That tile alone leaves its load, and joins the other just as it was.
  claim if succeeds {
    ((old db).loads.row(from), db.loads.row(from)) is (some(source), some(left))
      and ((old db).loads.row(to), db.loads.row(to)) is (some(onto), some(joined))
      and left.tiles == source.tiles.filter(it => it.number != number)
      and (any it in source.tiles {
        it.number == number and is_permutation(joined.tiles, onto.tiles + [it])
      })
      and (left.details, joined.details) == (source.details, onto.details)
      and left.last_number == source.last_number
      and joined.last_number == max(onto.last_number, number)
  }

  // No other load changes, and no report, and so no points. A refusal changes nothing at all.
  claim every key: LoadKey {
    key == from or key == to or identical(db.loads.row(key), (old db).loads.row(key))
  }

  claim identical(db, State { ..old db, loads: db.loads })
  claim if fails { identical(db, old db) }

  (load, target) = (access.load(db, user, load_id), access.load(db, user, target_id))
  tile = tile_to_move(db, user, load, number, tx.now)
  if target_id == load_id { fail calls.invalid("Tile {number} is already on this load.") }
  if refusal_by(target, load, tile) is some(reason) { fail calls.invalid(reason) }
  db.loads.put((user.id, load_id), without(load, tile))
  db.loads.put((user.id, target_id), joined_by(target, tile))
}

// The user's other loads that have the same firing, and why each won't take the tile, if it won't.
export query targets(user: User, db: State, now: Now, load_id: Text, number: Int) -> List<Offer> {
  load = access.load(db, user, load_id)
  tile = tile_to_move(db, user, load, number, now)
  access.loads(db, user)
    .filter(((key, other)) => key.1 != load_id and fires_alike(other, load))
    .map(((key, other)) => Offer {
      load: Summary(key.1, other),
      refusal: refusal_by(other, load, tile),
    })
}

fn tile_to_move(db: State, user: User, load: Load, number: Int, now: Moment) -> Tile {
  tile = load.tiles.first_where(it => it.number == number)
    else fail calls.not_found("Tile {number} isn't on this load.")
  if access.report_refusal(db, user, tile.challenge_id, tile.entry, now) is some(reason) {
    fail calls.forbidden("Tile {number} isn't waiting, so it can't be moved. {reason}")
  }

  tile
}

fn fires_alike(one: Load, other: Load) -> Bool {
  one.cone == other.cone and one.atmosphere == other.atmosphere
}

fn refusal_by(target: Load, source: Load, tile: Tile) -> Text? {
  if not fires_alike(target, source) {
    return "That load has another firing: {firing_text(target.cone, target.atmosphere)}."
  }

  if target.tiles.size >= max_tiles { return "That load is full. A load holds {max_tiles} tiles." }
  if is_free_for(target, tile) { return none }
  if target.tiles.any(it => it.number == tile.number) {
    return "That load already has a tile {tile.number}."
  }

  "That load has had another tile {tile.number}, and a load never uses a number twice."
}

fn is_free_for(load: Load, tile: Tile) -> Bool {
  match load.vacancies.get(tile.number) {
    none => tile.number > load.last_number
    some(:skipped) => true
    some(:kept_for(entry)) => entry == (tile.challenge_id, Int(tile.entry))
  }
}

fn without(load: Load, tile: Tile) -> Load {
  var vacancies = load.vacancies
  vacancies[tile.number] = :kept_for((tile.challenge_id, Int(tile.entry)))
  Load { ..load, tiles: load.tiles.filter(it => it.number != tile.number), vacancies }
}

fn joined_by(load: Load, tile: Tile) -> Load {
  var vacancies = load.vacancies
  vacancies.swap_remove(tile.number)
  for number in load.last_number + 1..tile.number {
    invariant every it, vacancy in vacancies {
      load.vacancies.get(it) == vacancy or (load.last_number < it < number and vacancy is :skipped)
    }

    vacancies[number] = :skipped
  }

  var tiles = load.tiles
  tiles.insert(tiles.partition_point(it => it.number < tile.number), tile)
  Load { ..load, tiles, last_number: max(load.last_number, tile.number), vacancies }
}
