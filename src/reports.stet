// Reporting on a firing of someone else's entry.
import calls { Edit, Seen }
import server/backend { Tx, User }
import ../share/contest { Clay, Findings, Outcome }
import ../share/glaze { Notes, Promise }
import ./access
import ./account
import ./state { Report, ReportKey, State }

// `number` is its entry's. The screens call a report a firing, and so do some replies' fields.
pub data ShownReport {
  number: Size,
  tester_id: Text,
  tester: Text,
  findings: Findings,
  filed_at: Moment,
  photo_id: Text?,
  strike: Text?,
  may_change: Bool,
  may_judge: Bool,
}

pub fn shown_report(
  db: State,
  user: User,
  key: ReportKey,
  report: Report,
  now: Moment,
) -> ShownReport {
  (_, number, tester_id) = key
  ShownReport {
    number,
    tester_id,
    tester: account.name_of(db.names, tester_id),
    findings: report.findings,
    filed_at: report.filed_at,
    photo_id: report.photo?.id,
    strike: report.strike.map(it => "Struck by {account.name_of(db.names, it.by_id)}: {it.reason}"),
    may_change: access.may_change_report(db, user, key, report, now),
    may_judge: access.judging_refusal(db, user, key) is none,
  }
}

pub fn newest_first(
  db: State,
  user: User,
  rows: [(ReportKey, Report)],
  now: Moment,
  limit: Size? = none,
) -> List<ShownReport> {
  var newest = rows.sorted_by(((_, report)) => -report.filed_at.ms())
  if limit is some(size) { newest.truncate(size) }
  newest.map(((key, report)) => shown_report(db, user, key, report, now))
}

// A half-written report can outlast a wording, so it keeps the one that its outcome was chosen for.
pub data Answer { outcome: Outcome, clay: Clay, notes: Notes, chosen_for: Promise? = none }

// `promise` is the one that the tester read, so that they can't vouch for one that they haven't.
export mutation file(
  user: User,
  edit db: State,
  edit tx: Tx,
  id: Text,
  number: Size,
  promise: Seen<Promise>,
  findings: Answer,
) {
  // What's saved is what the tester found, on the entry that they named.
  claim if succeeds {
    db.reports.row((id, number, user.id)) is some(saved)
      and saved.findings.outcome == findings.outcome
      and saved.findings.clay == findings.clay
      and saved.findings.notes == findings.notes
      and saved.strike is none
  }

  // An outcome that was chosen for another wording is never filed.
  claim if succeeds and findings.chosen_for is some(wording) {
    db.entries.row((id, number))?.promise == wording
  }

  access.permit(access.report_refusal(db, user, id, number, tx.now))
  current = access.entry(db, user, id, number).promise
  promise.check_unchanged(current)
  Answer { outcome, clay, notes, chosen_for } = findings
  if chosen_for is some(wording) { Seen.of(wording).check_unchanged(current) }
  db.reports.insert((id, number, user.id), Report {
    findings: Findings { outcome, clay, notes },
    filed_at: tx.now,
  })
}

export mutation revise(
  user: User,
  edit db: State,
  edit tx: Tx,
  id: Text,
  number: Size,
  findings: Edit<Findings>,
) -> Findings {
  var report = access.report_to_change(db, user, id, number, tx.now)
  report.findings = findings.over(report.findings)
  db.reports.put((id, number, user.id), report)
  report.findings
}

export mutation delete(
  user: User,
  edit db: State,
  edit tx: Tx,
  id: Text,
  number: Size,
  findings: Seen<Findings>,
) {
  findings.check_unchanged(access.report_to_change(db, user, id, number, tx.now).findings)
  db.reports.remove((id, number, user.id))
}
