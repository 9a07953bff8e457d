// Shows that each thing that the queries read is the same in two states that differ in a secret.
part of privacy

// Whether two lists of rows are the same, apart from a struck report under `key`.
spec fn line_up(a: [(ReportKey, Report)], b: [(ReportKey, Report)], key: ReportKey) -> Bool {
  a.size == b.size and every i in 0..a.size {
    a[i].0 == b[i].0
      and (identical(a[i], b[i])
        or (a[i].0 == key and a[i].1.strike is not none and b[i].1.strike is not none))
  }
}

proof fn rows_line_up(a: State, b: State, key: ReportKey, user: User) {
  require differ_in_secret(a, b, key, user)
  claim line_up(a.reports.entries(), b.reports.entries(), key)

  same_members_sorted(
    a.reports.entries().map(row => row.0),
    b.reports.entries().map(row => row.0),
    (x, y) => x < y,
  )
}

proof fn same_counted(a: State, b: State, key: ReportKey, user: User, id: Str) {
  require differ_in_secret(a, b, key, user)
  claim identical(audit.unstruck_reports(a, id), audit.unstruck_reports(b, id))

  rows_line_up(a, b, key, user)
  (one, other) = (a.reports.entries(), b.reports.entries())
  prove every n in 0..=one.size {
    identical(
      one[..n].filter(((at, _)) => at.0 == id).filter(((_, report)) => report.strike is none),
      other[..n].filter(((at, _)) => at.0 == id).filter(((_, report)) => report.strike is none),
    )
  }
}

proof fn same_board(a: State, b: State, key: ReportKey, user: User, now: Now, id: Str) {
  require differ_in_secret(a, b, key, user)
  claim if board.load(a, user, id, now) returns one {
    if board.load(b, user, id, now) returns other { identical(one, other) }
  }

  same_counted(a, b, key, user, id)
  prove every count: Size {
    if access.testable(a, user, id, count, now) returns one {
      if access.testable(b, user, id, count, now) returns other { identical(one, other) }
    }
  }
}

proof fn same_formula(a: State, b: State, id: Str, number: Size) {
  require identical(a.challenges, b.challenges) and identical(a.entries, b.entries)
  claim identical(formulas.formula_at(a, id, number), formulas.formula_at(b, id, number))
  decreases number

  if a.entries.row((id, number)) is some(entry) and entry.parent < number {
    same_formula(a, b, id, entry.parent)
  }
}

proof fn same_reports_on(a: State, b: State, key: ReportKey, user: User, id: Str, number: Size) {
  require differ_in_secret(a, b, key, user)
  claim if access.reports_on(a, user, id, number) returns one {
    if access.reports_on(b, user, id, number) returns other { identical(one, other) }
  }

  rows_line_up(a, b, key, user)
  (left, right) = (a.reports.entries(), b.reports.entries())
  prove every i in 0..left.size {
    identical(
      audit.as_shown(a, user, left[i].0, left[i].1),
      audit.as_shown(b, user, right[i].0, right[i].1),
    )
  }

  prove every n in 0..=left.size {
    identical(
      left[..n]
        .filter(((at, _)) => at.0 == id and at.1 == number)
        .map(((at, report)) => (at, audit.as_shown(a, user, at, report))),
      right[..n]
        .filter(((at, _)) => at.0 == id and at.1 == number)
        .map(((at, report)) => (at, audit.as_shown(b, user, at, report))),
    )
  }
}

proof fn same_shelf(a: State, b: State, key: ReportKey, user: User, now: Now, id: Str) {
  require differ_in_secret(a, b, key, user)
  claim if bench.shelf_of(a, user, id, now) returns one {
    if bench.shelf_of(b, user, id, now) returns other { identical(one, other) }
  }

  same_board(a, b, key, user, now, id)
  same_own_reports(a, b, key, user, id)
}

proof fn same_own_reports(a: State, b: State, key: ReportKey, user: User, id: Str) {
  require differ_in_secret(a, b, key, user)
  claim identical(
    a.reports.entries().filter(((at, _)) => at.0 == id and at.2 == user.id),
    b.reports.entries().filter(((at, _)) => at.0 == id and at.2 == user.id),
  )

  rows_line_up(a, b, key, user)
  (left, right) = (a.reports.entries(), b.reports.entries())
  prove every n in 0..=left.size {
    identical(
      left[..n].filter(((at, _)) => at.0 == id and at.2 == user.id),
      right[..n].filter(((at, _)) => at.0 == id and at.2 == user.id),
    )
  }
}

proof fn same_listing(a: State, b: State, key: ReportKey, user: User, now: Now, id: Str) {
  require differ_in_secret(a, b, key, user)
  claim if lobby.listing_of(a, user, id, now) returns one {
    if lobby.listing_of(b, user, id, now) returns other { identical(one, other) }
  }

  same_board(a, b, key, user, now, id)
}

proof fn same_loads(a: State, b: State, key: ReportKey, user: User) {
  require differ_in_secret(a, b, key, user)
  claim identical(audit.loads_of(a, user), audit.loads_of(b, user))

  same_members_sorted(audit.loads_of(a, user), audit.loads_of(b, user), (x, y) => x.0 < y.0)
}

proof fn same_formulas(a: State, b: State, id: Str) {
  require identical(a.challenges, b.challenges) and identical(a.entries, b.entries)
  claim if formulas.work_out_all(a, id) returns some(one) {
    if formulas.work_out_all(b, id) returns some(other) { identical(one, other) }
  }

  prove every at: Size {
    identical(formulas.formula_at(a, id, at), formulas.formula_at(b, id, at))
  } by {
    same_formula(a, b, id, at)
  }
}

proof fn same_candidates(
  a: State,
  b: State,
  key: ReportKey,
  user: User,
  now: Now,
  load: Load,
  id: Str,
) {
  require differ_in_secret(a, b, key, user)
  claim if loading.candidates_in(a, user, load, id, now) returns one {
    if loading.candidates_in(b, user, load, id, now) returns other { identical(one, other) }
  }

  same_board(a, b, key, user, now, id)
  same_formulas(a, b, id)
  same_loads(a, b, key, user)
}

proof fn same_tiles(a: State, b: State, key: ReportKey, user: User, now: Now, load: Load, id: Str) {
  require differ_in_secret(a, b, key, user)
  claim if tiles.tiles_in(a, user, load, id, now) returns one {
    if tiles.tiles_in(b, user, load, id, now) returns other { identical(one, other) }
  }

  same_board(a, b, key, user, now, id)
  same_formulas(a, b, id)
  same_own_reports(a, b, key, user, id)
}
