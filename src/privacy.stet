// Proves that no query tells an outsider what a struck report says. Nothing calls this code.
import calls { CallError }
import error
import server/backend { Now, User }
import ./access
import ./audit
import ./bench
import ./board
import ./lobby
import ./recipes
import ./reports
import ./state { Photo, Report, ReportKey, State }

// Whether two states differ only in the clay, notes and photo of a struck report, and the user is
// neither its tester nor a judge.
pub spec fn differ_in_secret(a: State, b: State, key: ReportKey, user: User) -> Bool {
  (some(one), some(other)) = (a.reports.row(key), b.reports.row(key)) else return false
  a.is_valid()
    and b.is_valid()
    and audit.is_hidden_from(a, user, key, one)
    and identical(a.names, b.names)
    and identical(a.challenges, b.challenges)
    and identical(a.entries, b.entries)
    and b.reports.differs_only_at(a.reports, key)
    and identical(one.strike, other.strike)
    and one.filed_at == other.filed_at
    and one.findings.outcome == other.findings.outcome
}

spec fn line_up(a: [(ReportKey, Report)], b: [(ReportKey, Report)], key: ReportKey) -> Bool {
  a.size == b.size and every i in 0..a.size {
    a[i].0 == b[i].0
      and (identical(a[i], b[i])
        or (a[i].0 == key and a[i].1.strike is not none and b[i].1.strike is not none))
  }
}

proof fn rows_line_up(a: State, b: State, key: ReportKey, user: User) {
  require differ_in_secret(a, b, key, user)
  claim line_up(a.reports.entries(), b.reports.entries(), key)

  same_members_sorted(
    a.reports.entries().map(row => row.0),
    b.reports.entries().map(row => row.0),
    (x, y) => x < y,
  )
}

proof fn same_counted(a: State, b: State, key: ReportKey, user: User, id: Str) {
  require differ_in_secret(a, b, key, user)
  claim identical(audit.unstruck_reports(a, id), audit.unstruck_reports(b, id))

  rows_line_up(a, b, key, user)
  (one, other) = (a.reports.entries(), b.reports.entries())
  prove every n in 0..=one.size {
    identical(
      one[..n].filter(((at, _)) => at.0 == id).filter(((_, report)) => report.strike is none),
      other[..n].filter(((at, _)) => at.0 == id).filter(((_, report)) => report.strike is none),
    )
  }
}

proof fn same_board(a: State, b: State, key: ReportKey, user: User, now: Now, id: Str) {
  require differ_in_secret(a, b, key, user)
  claim if board.load(a, user, id, now) returns one {
    if board.load(b, user, id, now) returns other { identical(one, other) }
  }

  same_counted(a, b, key, user, id)
  prove every count: Size {
    if access.testable(a, user, id, count, now) returns one {
      if access.testable(b, user, id, count, now) returns other { identical(one, other) }
    }
  }
}

type Reply<T> = sent(T) | refused(CallError) | failed(error.Error)

fn reply<T>(query: fn() -> T fails CallError | error.Error) -> Reply<T> {
  :sent(query() catch failure {
    return match failure {
      CallError(refusal) => :refused(refusal)
      error.Error(fault) => :failed(fault)
    }
  })
}

pub fn board_keeps_secret(
  a: State,
  b: State,
  key: ReportKey,
  user: User,
  now: Now,
  id: Text,
) -> ProofOnly<Bool> fails nothing {
  proved require differ_in_secret(a, b, key, user)
  claim result

  proof same_board(a, b, key, user, now, id)
  one = reply(() => board.get(user, a, now, id))
  other = reply(() => board.get(user, b, now, id))
  proof_only(identical(one, other))
}
