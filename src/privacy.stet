// Proves that no query tells an outsider what a struck report says, or anything about a kiln load.
// Nothing calls this code. Add a function for each new query that reads reports or loads.
// `access.photo` has the claims about a photo's file.
part proofs/privacy

import calls { CallError }
import error
import server/backend { Now, User }
import ./access
import ./audit
import ./bench
import ./board
import ./formulas
import ./loading
import ./loads
import ./lobby
import ./moving
import ./recipes
import ./state { Load, Report, ReportKey, State }
import ./tiles

// Whether two states differ only in what's secret from the user. That's other members' loads, and
// the clay, notes and photo of a struck report, if the user is neither its tester nor a judge.
pub spec fn differ_in_secret(a: State, b: State, key: ReportKey, user: User) -> Bool {
  a.is_valid()
    and b.is_valid()
    and identical(a.names, b.names)
    and identical(a.challenges, b.challenges)
    and identical(a.entries, b.entries)
    and identical(a.bars, b.bars)
    and b.reports.differs_only_at(a.reports, key)
    and (identical(a.reports.row(key), b.reports.row(key)) or differ_in_struck(a, b, key, user))
    and every load_id: Text {
      identical(a.loads.row((user.id, load_id)), b.loads.row((user.id, load_id)))
    }
}

spec fn differ_in_struck(a: State, b: State, key: ReportKey, user: User) -> Bool {
  (some(one), some(other)) = (a.reports.row(key), b.reports.row(key)) else return false
  audit.is_hidden_from(a, user, key, one)
    and identical(one.strike, other.strike)
    and one.filed_at == other.filed_at
    and one.findings.outcome == other.findings.outcome
}

// A refusal could give a secret away too, so that's compared as well.
type Reply<T> = sent(T) | refused(CallError) | failed(error.Error)

fn reply<T>(query: fn() -> T fails CallError | error.Error) -> Reply<T> {
  :sent(query() catch failure {
    return match failure {
      CallError(refusal) => :refused(refusal)
      error.Error(fault) => :failed(fault)
    }
  })
}

pub fn board_keeps_secret(
  a: State,
  b: State,
  key: ReportKey,
  user: User,
  now: Now,
  id: Text,
) -> ProofOnly<Bool> fails nothing {
  proved require differ_in_secret(a, b, key, user)
  claim result

  proof same_board(a, b, key, user, now, id)
  one = reply(() => board.get(user, a, now, id))
  other = reply(() => board.get(user, b, now, id))
  proof_only(identical(one, other))
}

pub fn lobby_keeps_secret(
  a: State,
  b: State,
  key: ReportKey,
  user: User,
  now: Now,
) -> ProofOnly<Bool> fails nothing {
  proved require differ_in_secret(a, b, key, user)
  claim result

  prove every id: Text {
    if lobby.listing_of(a, user, id, now) returns one {
      if lobby.listing_of(b, user, id, now) returns other { identical(one, other) }
    }
  } by {
    same_listing(a, b, key, user, now, id)
  }

  one = reply(() => lobby.list(user, a, now))
  other = reply(() => lobby.list(user, b, now))
  proof_only(identical(one, other))
}

pub fn bench_keeps_secret(
  a: State,
  b: State,
  key: ReportKey,
  user: User,
  now: Now,
) -> ProofOnly<Bool> fails nothing {
  proved require differ_in_secret(a, b, key, user)
  claim result

  prove every id: Text {
    if bench.shelf_of(a, user, id, now) returns one {
      if bench.shelf_of(b, user, id, now) returns other { identical(one, other) }
    }
  } by {
    same_shelf(a, b, key, user, now, id)
  }

  one = reply(() => bench.mine(user, a, now))
  other = reply(() => bench.mine(user, b, now))
  proof_only(identical(one, other))
}

pub fn recipe_keeps_secret(
  a: State,
  b: State,
  key: ReportKey,
  user: User,
  now: Now,
  id: Text,
  number: Size,
) -> ProofOnly<Bool> fails nothing {
  proved require differ_in_secret(a, b, key, user)
  claim result

  proof same_board(a, b, key, user, now, id)
  proof same_reports_on(a, b, key, user, id, number)
  prove every at: Size {
    identical(formulas.formula_at(a, id, at), formulas.formula_at(b, id, at))
  } by {
    same_formula(a, b, id, at)
  }

  one = reply(() => recipes.get(user, a, now, id, number))
  other = reply(() => recipes.get(user, b, now, id, number))
  proof_only(identical(one, other))
}

pub fn loads_keep_secret(a: State, b: State, key: ReportKey, user: User) -> ProofOnly<Bool>
    fails nothing {
  proved require differ_in_secret(a, b, key, user)
  claim result

  proof same_loads(a, b, key, user)
  one = reply(() => loads.mine(user, a))
  other = reply(() => loads.mine(user, b))
  proof_only(identical(one, other))
}

pub fn places_keep_secret(
  a: State,
  b: State,
  key: ReportKey,
  user: User,
  id: Text,
) -> ProofOnly<Bool> fails nothing {
  proved require differ_in_secret(a, b, key, user)
  claim result

  proof same_loads(a, b, key, user)
  one = reply(() => loading.places(user, a, id))
  other = reply(() => loading.places(user, b, id))
  proof_only(identical(one, other))
}

pub fn options_keep_secret(
  a: State,
  b: State,
  key: ReportKey,
  user: User,
  now: Now,
  id: Text,
  number: Size,
) -> ProofOnly<Bool> fails nothing {
  proved require differ_in_secret(a, b, key, user)
  claim result

  proof same_loads(a, b, key, user)
  proof same_formula(a, b, id, number)
  one = reply(() => loading.options(user, a, now, id, number))
  other = reply(() => loading.options(user, b, now, id, number))
  proof_only(identical(one, other))
}

pub fn what_fits_keeps_secret(
  a: State,
  b: State,
  key: ReportKey,
  user: User,
  now: Now,
  load_id: Text,
) -> ProofOnly<Bool> fails nothing {
  proved require differ_in_secret(a, b, key, user)
  claim result

  prove every load: Load {
    every id: Text {
      if loading.candidates_in(a, user, load, id, now) returns one {
        if loading.candidates_in(b, user, load, id, now) returns other { identical(one, other) }
      }
    }
  } by {
    same_candidates(a, b, key, user, now, load, id)
  }

  one = reply(() => loading.what_fits(user, a, now, load_id))
  other = reply(() => loading.what_fits(user, b, now, load_id))
  proof_only(identical(one, other))
}

pub fn tiles_keep_secret(
  a: State,
  b: State,
  key: ReportKey,
  user: User,
  now: Now,
  load_id: Text,
) -> ProofOnly<Bool> fails nothing {
  proved require differ_in_secret(a, b, key, user)
  claim result

  prove every load: Load {
    every id: Text {
      if tiles.tiles_in(a, user, load, id, now) returns one {
        if tiles.tiles_in(b, user, load, id, now) returns other { identical(one, other) }
      }
    }
  } by {
    same_tiles(a, b, key, user, now, load, id)
  }

  one = reply(() => tiles.get(user, a, now, load_id))
  other = reply(() => tiles.get(user, b, now, load_id))
  proof_only(identical(one, other))
}

pub fn targets_keep_secret(
  a: State,
  b: State,
  key: ReportKey,
  user: User,
  now: Now,
  load_id: Text,
  number: Int,
) -> ProofOnly<Bool> fails nothing {
  proved require differ_in_secret(a, b, key, user)
  claim result

  proof same_loads(a, b, key, user)
  one = reply(() => moving.targets(user, a, now, load_id, number))
  other = reply(() => moving.targets(user, b, now, load_id, number))
  proof_only(identical(one, other))
}
