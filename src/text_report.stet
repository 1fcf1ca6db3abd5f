// Writes the verdicts for people. All text from the records goes through `format_table`, which
// replaces control characters.
import time { Timestamp }
import unicode { format_table }
import ./assessment { Assessment }
import ./faults { Cause }
import ./sites { SiteReport }
import ./units
import ./visits { Visit }

pub fn of_sites(reports: [SiteReport]) -> Text {
  var rows: List<List<Text>> = [
    ["Site", "Grade", "Score", "Smooth", "Troubled", "Failed", "With unexplained"],
  ]
  for report in reports { rows.push(site_row(report)) }

  var text = format_table(rows, [:left, :left, :left, :right, :right, :right, :right])
  for report in reports {
    if report.failed > 0 { text += losses(report) }
    if not report.budgets.is_empty() { text += held_back(report) }
  }

  text
}

fn site_row(report: SiteReport) -> List<Text> {
  var letters = "-", scores = "no visits"
  if report.at_best is some(best) and report.at_worst is some(worst) {
    letters = range(best.letter.name.upper_ascii(), worst.letter.name.upper_ascii())
    scores = range(best.score.text(), worst.score.text())
  }

  counts = [report.smooth, report.troubled, report.failed, report.unexplained]
  [report.site, letters, scores] + counts.map(count => "{count}")
}

fn range(best: Str, worst: Str) -> Text {
  if best == worst { best } else { "{best} to {worst}" }
}

fn losses(report: SiteReport) -> Text {
  by_cause = report.causes.map(lost => (lost.lost_visits, explanation(lost.cause)))
  by_connector = report.connectors.map(lost => {
    causes = lost.causes.map(cause => cause.words()).join("; ")
    (lost.lost_visits, "connector {lost.connector}: {causes}")
  })

  counted_list("{report.site}: lost visits by cause", by_cause)
    + counted_list("{report.site}: lost visits that tried each connector", by_connector)
}

fn held_back(report: SiteReport) -> Text {
  by_budget = report.budgets.map(held => (held.visits, explanation(:shared_power(held.budget))))
  counted_list("{report.site}: visits held back by each budget", by_budget)
}

fn counted_list(title: Str, items: [(Int, Text)]) -> Text {
  var rows = List<List<Text>>()
  for (count, label) in items { rows.push(["", "{count}", label]) }
  "\n" + format_table([[title]], []) + format_table(rows, [:left, :right])
}

pub fn of_visits(visits: [Visit]) -> Text { visits.map(of_visit).join("") }

fn of_visit(visit: Visit) -> Text {
  heading: List<Text> = ["{Timestamp.of(visit.began())}", visit.site(), verdict_words(visit)]
  rows = visit.tries.map(attempt_row)
  format_table([heading], []) + format_table(rows, [:left, :left, :left, :right])
}

fn verdict_words(visit: Visit) -> Text {
  fault = visit.verdict.fault() else return visit.verdict.word()
  "{visit.verdict.word()} ({fault.cause.responsibility()})"
}

fn attempt_row(tried: Assessment) -> List<Text> {
  var notes = tried.faults.map(fault => "{fault.problem.words}: {explanation(fault.cause)}")
  if notes.is_empty() { notes.push("ok") }
  if tried.is_car_limited { notes.push("speed limited by the car") }

  attempt = tried.attempt
  kwh = units.to_kwh(attempt.energy())
  ["", attempt.id, "connector {attempt.connector.name}", "{kwh} kWh", notes.join("; ")]
}

fn explanation(cause: Cause) -> Text { "{cause.words()} [{cause.responsibility()}]" }
