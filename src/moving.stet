// Moving a tile to another kiln load. It keeps its number, which is written on the clay.
import calls
import server/backend { Now, Tx, User }
import ./access
import ./audit
import ./kiln_load
import ./loading { Offer }
import ./loads { Summary }
import ./state { Load, LoadKey, State, Tile }

// Both loads are saved in one change, so the tile is never on both or on neither.
export mutation move(
  user: User,
  edit db: State,
  edit tx: Tx,
  load_id: Text,
  number: Int,
  target_id: Text,
) {
  spec from = (user.id, load_id)
  spec to = (user.id, target_id)

  // Only a waiting tile moves, and only to another load that has room and the same firing.
  claim if succeeds {
    load_id != target_id
      and ((old db).loads.row(from), (old db).loads.row(to)) is (some(source), some(onto))
      and (onto.cone, onto.atmosphere) == (source.cone, source.atmosphere)
      and onto.tiles.size < 40
      and any it in source.tiles {
        it.number == number and audit.may_test(old db, user, it.challenge_id, it.entry, tx.now)
      }
  }

  // That tile alone leaves its load, and joins the other just as it was.
  claim if succeeds {
    ((old db).loads.row(from), db.loads.row(from)) is (some(source), some(left))
      and ((old db).loads.row(to), db.loads.row(to)) is (some(onto), some(joined))
      and left.tiles == source.tiles.filter(it => it.number != number)
      and (any it in source.tiles {
        it.number == number and is_permutation(joined.tiles, onto.tiles + [it])
      })
      and (left.details, joined.details) == (source.details, onto.details)
      and left.last_number == source.last_number
      and joined.last_number == max(onto.last_number, number)
  }

  // No other load changes, and no report, and so no points. A refusal changes nothing at all.
  claim every key: LoadKey {
    key == from or key == to or identical(db.loads.row(key), (old db).loads.row(key))
  }

  claim identical(db, State { ..old db, loads: db.loads })
  claim if fails { identical(db, old db) }

  (load, target) = (access.load(db, user, load_id), access.load(db, user, target_id))
  tile = tile_to_move(db, user, load, number, tx.now)
  if target_id == load_id { fail calls.invalid("Tile {number} is already on this load.") }
  if kiln_load.moving_refusal(target, load, tile) is some(reason) { fail calls.invalid(reason) }
  db.loads.put((user.id, load_id), kiln_load.with_moved_out(load, tile))
  db.loads.put((user.id, target_id), kiln_load.with_moved_in(target, tile))
}

// The user's other loads that have the same firing, and why each won't take the tile, if it won't.
export query targets(user: User, db: State, now: Now, load_id: Text, number: Int) -> List<Offer> {
  load = access.load(db, user, load_id)
  tile = tile_to_move(db, user, load, number, now)
  access.loads(db, user)
    .filter(
      ((key, other)) => key.1 != load_id and kiln_load.has_firing(other, load.cone, load.atmosphere)
    )
    .map(((key, other)) => Offer {
      load: Summary(key.1, other),
      refusal: kiln_load.moving_refusal(other, load, tile),
    })
}

fn tile_to_move(db: State, user: User, load: Load, number: Int, now: Moment) -> Tile {
  tile = kiln_load.tile_on(load, number)
  if access.waiting_refusal(db, user, tile, now) is some(reason) {
    fail calls.forbidden("Tile {number} isn't waiting, so it can't be moved. {reason}")
  }

  tile
}
