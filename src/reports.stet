// Reporting on a firing of someone else's entry.
import calls { Edit, Seen }
import server/backend { Tx, User }
import ../share/contest { Clay, Findings, Outcome }
import ../share/glaze { Notes, Promise }
import ../share/wording
import ./access
import ./account
import ./state { Report, ReportKey, State }

// `number` is its entry's. The screens call a report a firing, and so do some replies' fields.
pub data ShownReport {
  number: Size,
  tester_id: Text,
  tester: Text,
  findings: Findings,
  filed_at: Moment,
  photo_id: Text?,
  strike: Text?,
  may_change: Bool,
  may_judge: Bool,
}

pub fn shown_report(
  db: State,
  user: User,
  key: ReportKey,
  report: Report,
  now: Moment,
) -> ShownReport {
  (_, number, tester_id) = key
  ShownReport {
    number,
    tester_id,
    tester: account.name_of(db.names, tester_id),
    findings: report.findings,
    filed_at: report.filed_at,
    photo_id: report.photo?.id,
    strike: report.strike.map(it => "Struck by {account.name_of(db.names, it.by_id)}: {it.reason}"),
    may_change: access.may_change_report(db, user, key, report, now),
    may_judge: access.judging_refusal(db, user, key) is none,
  }
}

pub fn newest_first(
  db: State,
  user: User,
  rows: [(ReportKey, Report)],
  now: Moment,
  limit: Size? = none,
) -> List<ShownReport> {
  var newest = rows.sorted_by(((_, report)) => -report.filed_at.ms())
  if limit is some(size) { newest.truncate(size) }
  newest.map(((key, report)) => shown_report(db, user, key, report, now))
}

// The findings, and the wording that their outcome was chosen for. This is a recipe's form's whole
// draft, which is only erased after a lost reply if the call takes it whole. It can't hold a
// Findings, since the drafts on people's devices have these very fields.
pub data NewReport { outcome: Outcome, clay: Clay, notes: Notes, chosen_for: Promise? = none }

// `promise` is the wording that the tester last read. share/wording.stet has the rule for it.
export mutation file(
  user: User,
  edit db: State,
  edit tx: Tx,
  id: Text,
  number: Size,
  promise: Seen<Promise>,
  findings: NewReport,
) {
  // What's saved is what the tester found, on the entry that they named.
  claim if succeeds {
    db.reports.row((id, number, user.id)) is some(saved)
      and saved.findings.outcome == findings.outcome
      and saved.findings.clay == findings.clay
      and saved.findings.notes == findings.notes
      and saved.strike is none
  }

  // Nothing is filed for a wording that the tester hasn't read, or didn't choose their outcome for.
  claim if succeeds { db.entries.row((id, number))?.promise == promise.value }
  claim if succeeds and findings.chosen_for is some(chosen) {
    db.entries.row((id, number))?.promise == chosen
  }

  access.permit(access.report_refusal(db, user, id, number, tx.now))
  current = access.entry(db, user, id, number).promise
  NewReport { outcome, clay, notes, chosen_for } = findings

  // A doubt is refused just as any other decision is that was made on an old screen.
  meant = wording.doubt(current, promise.value, chosen_for)?.earlier else current
  Seen.of(meant).check_unchanged(current)
  db.reports.insert((id, number, user.id), Report {
    findings: Findings { outcome, clay, notes },
    filed_at: tx.now,
  })
}

export mutation revise(
  user: User,
  edit db: State,
  edit tx: Tx,
  id: Text,
  number: Size,
  findings: Edit<Findings>,
) -> Findings {
  var report = access.report_to_change(db, user, id, number, tx.now)
  report.findings = findings.over(report.findings)
  db.reports.put((id, number, user.id), report)
  report.findings
}

export mutation delete(
  user: User,
  edit db: State,
  edit tx: Tx,
  id: Text,
  number: Size,
  findings: Seen<Findings>,
) {
  findings.check_unchanged(access.report_to_change(db, user, id, number, tx.now).findings)
  db.reports.remove((id, number, user.id))
}
