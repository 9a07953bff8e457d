// Proves that no query tells an outsider what a struck report says. Nothing calls this code. Add a
// function for each new query that reads reports. `access.photo` has the claims about a photo's
// file.
part proofs/privacy

import calls { CallError }
import error
import server/backend { Now, User }
import ./access
import ./audit
import ./bench
import ./board
import ./formulas
import ./lobby
import ./recipes
import ./state { Report, ReportKey, State }

// Whether two states differ only in the clay, notes and photo of a struck report, and the user is
// neither its tester nor a judge.
pub spec fn differ_in_secret(a: State, b: State, key: ReportKey, user: User) -> Bool {
  (some(one), some(other)) = (a.reports.row(key), b.reports.row(key)) else return false
  a.is_valid()
    and b.is_valid()
    and audit.is_hidden_from(a, user, key, one)
    and identical(a.names, b.names)
    and identical(a.challenges, b.challenges)
    and identical(a.entries, b.entries)
    and identical(a.bars, b.bars)
    and b.reports.differs_only_at(a.reports, key)
    and identical(one.strike, other.strike)
    and one.filed_at == other.filed_at
    and one.findings.outcome == other.findings.outcome
}

// A refusal could give a secret away too, so that's compared as well.
type Reply<T> = sent(T) | refused(CallError) | failed(error.Error)

fn reply<T>(query: fn() -> T fails CallError | error.Error) -> Reply<T> {
  :sent(query() catch failure {
    return match failure {
      CallError(refusal) => :refused(refusal)
      error.Error(fault) => :failed(fault)
    }
  })
}

pub fn board_keeps_secret(
  a: State,
  b: State,
  key: ReportKey,
  user: User,
  now: Now,
  id: Text,
) -> ProofOnly<Bool> fails nothing {
  proved require differ_in_secret(a, b, key, user)
  claim result

  proof same_board(a, b, key, user, now, id)
  one = reply(() => board.get(user, a, now, id))
  other = reply(() => board.get(user, b, now, id))
  proof_only(identical(one, other))
}

pub fn lobby_keeps_secret(
  a: State,
  b: State,
  key: ReportKey,
  user: User,
  now: Now,
) -> ProofOnly<Bool> fails nothing {
  proved require differ_in_secret(a, b, key, user)
  claim result

  prove every id: Text {
    if lobby.listing_of(a, user, id, now) returns one {
      if lobby.listing_of(b, user, id, now) returns other { identical(one, other) }
    }
  } by {
    same_listing(a, b, key, user, now, id)
  }

  one = reply(() => lobby.list(user, a, now))
  other = reply(() => lobby.list(user, b, now))
  proof_only(identical(one, other))
}

pub fn bench_keeps_secret(
  a: State,
  b: State,
  key: ReportKey,
  user: User,
  now: Now,
) -> ProofOnly<Bool> fails nothing {
  proved require differ_in_secret(a, b, key, user)
  claim result

  prove every id: Text {
    if bench.shelf_of(a, user, id, now) returns one {
      if bench.shelf_of(b, user, id, now) returns other { identical(one, other) }
    }
  } by {
    same_shelf(a, b, key, user, now, id)
  }

  one = reply(() => bench.mine(user, a, now))
  other = reply(() => bench.mine(user, b, now))
  proof_only(identical(one, other))
}

pub fn recipe_keeps_secret(
  a: State,
  b: State,
  key: ReportKey,
  user: User,
  now: Now,
  id: Text,
  number: Size,
) -> ProofOnly<Bool> fails nothing {
  proved require differ_in_secret(a, b, key, user)
  claim result

  proof same_board(a, b, key, user, now, id)
  proof same_reports_on(a, b, key, user, id, number)
  prove every at: Size {
    identical(formulas.formula_at(a, id, at), formulas.formula_at(b, id, at))
  } by {
    same_formula(a, b, id, at)
  }

  one = reply(() => recipes.get(user, a, now, id, number))
  other = reply(() => recipes.get(user, b, now, id, number))
  proof_only(identical(one, other))
}
