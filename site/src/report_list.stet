// The reports on one entry.
import avatar { Avatar }
import calls
import widgets/dialog
import widgets/relative_time { RelativeTime }
import ../../src/judging
import ../../src/reports { ShownReport }
import ./report_forms { ReportEditor }
import ./report_photo { PhotoPicker, ReportPhoto }
import ./ruling_dialog { RulingDialog, bar_warning }

pub view ReportList(id: Text, reports: List<ShownReport>, judging_would_bar: Bool) {
  <div id="firings" class="card stack">
    <h2>"Out of the kiln"</h2>
    if reports.is_empty() { <p class="muted">"Nobody has reported a firing."</p> }
    for report in reports key report.tester_id {
      <ReportRow id={id} report={report} would_bar={judging_would_bar}/>
    }
  </div>
}

view ReportRow(id: Text, report: ShownReport, would_bar: Bool) {
  <article class="firing">
    <Avatar name={report.tester}/>
    <div class="stack">
      <div class="byline">
        <div>
          <strong>{report.tester}</strong>
          <small class="muted">
            if not report.findings.clay.is_blank() { "{report.findings.clay} · " }
            <RelativeTime at={report.filed_at} is_past={true}/>
          </small>
        </div>
        <OutcomeBadge report={report}/>
      </div>
      if not report.findings.notes.is_blank() { <p class="prose">{report.findings.notes}</p> }
      <ReportPhoto report={report}/>
      if report.strike is some(notice) { <p class="alert warning">{notice}</p> }
      if report.may_change {
        <PhotoPicker id={id} report={report}/>
        <OwnButtons id={id} report={report}/>
      }
      if report.may_judge {
        <JudgeButtons id={id} report={report} would_bar={would_bar}/>
      }
    </div>
  </article>
}

pub view OutcomeBadge(report: ShownReport) {
  outcome = report.findings.outcome

  if report.strike is none {
    <span class="badge end" class.success={outcome is :success}>{outcome.label}</span>
  } else {
    <span class="badge warning end">"Doesn't count"</span>
  }
}

view OwnButtons(id: Text, report: ShownReport) {
  live decision = calls.deciding_on(report.findings)
  var is_editing = false

  fn delete() {
    detail = "Any points that it gave will be taken back."
    if await dialog.confirm(
      "Delete your report?",
      detail: detail,
      accept: "Delete",
      is_destructive: true,
    ) {
      await Server.reports.delete(id, report.number, @decision.seen)
    }
  }

  <div class="row">
    <button class="small" on.click={@is_editing = true}>"Change report"</button>
    <button class="small" on.click={await delete()}>"Delete report"</button>
  </div>
  if @is_editing {
    <ReportEditor
      id={id}
      number={report.number}
      findings={report.findings}
      on.close={@is_editing = false}
    />
  }
}

view JudgeButtons(id: Text, report: ShownReport, would_bar: Bool) {
  live decision = calls.deciding_on(report)
  var is_striking = false

  fn restore() {
    question: Text = "Restore {report.tester}'s report?"
    if not would_bar or await dialog.confirm(question, detail: bar_warning, accept: "Restore it") {
      await Server.judging.restore(id, @decision.seen)
    }
  }

  <div class="row">
    if report.strike is none {
      <button
        class="small"
        aria-label="Strike {report.tester}'s report"
        on.click={@is_striking = true}
      >
        "Strike"
      </button>
    } else {
      <button
        class="small"
        aria-label="Restore {report.tester}'s report"
        on.click={await restore()}
      >
        "Restore"
      </button>
    }
  </div>
  if @is_striking {
    <RulingDialog
      title="Strike {report.tester}'s report?"
      detail="It will earn no points, and other members won't see its notes or photo. You can restore it later."
      accept="Strike it"
      would_bar={would_bar}
      on.rule={await Server.judging.strike(id, @decision.seen, value)}
      on.close={@is_striking = false}
    />
  }
}
