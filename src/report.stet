// Writes assessments for a person to read.
import printf
import unicode
import status/status { Assessment }
import ./status/factors { Factor }
import ./status/findings { Basis, Finding, Practice, Replies }
import ./status/stretches { Stretch }
import ./status/verdicts { Contradiction, Verdict }
import ./status/warnings { Warning }

pub fn text(assessments: [Assessment]) -> Text {
  if assessments.is_empty() {
    "No engagement has begun.\n"
  } else {
    assessments.map(describe).join("\n")
  }
}

fn describe(assessed: Assessment) -> Text {
  verdict = assessed.verdict
  factors = verdict.findings.flat_map(finding => factor_rows(finding, verdict))
  tests: List<List<Text>> =
    verdict.tests.map(run => [run.name, run.band.name, "{run.score} of {run.out_of}"])
  contracts = if assessed.contracts.is_empty() { "none" } else { assessed.contracts.join(", ") }

  line("{assessed.name} ({assessed.freelancer}), {assessed.from} to {assessed.to}")
    + line("  Band: {describe_band(verdict)}")
    + describe_warning(assessed.ahead)
    + line("  Contracts: {contracts}")
    + describe_stretch(verdict.stretch)
    + section("Factors", factors)
    + section("Tests", tests)
    + section("Contradictions", verdict.contradictions.map(contradiction_row))
    + section("What would have to change", change_rows(verdict))
}

// Names come from the records, and mustn't be able to forge a line of the report.
fn line(content: Str) -> Text { printf.replace_control_chars(content) + "\n" }

fn section(title: Str, rows: [List<Text>]) -> Text {
  if rows.is_empty() { return line("  {title}: none") }
  line("  {title}:") + unicode.format_table(rows, []).lines().map(row => line("    {row}")).join("")
}

fn label(factor: Factor) -> Text { factor.name.replace("_", " ") }

fn describe_band(verdict: Verdict) -> Text {
  band = verdict.band.name.upper_ascii()
  if verdict.band_without_unknowns == verdict.band { return band }
  "{band} for now, but {verdict.band_without_unknowns.name} if no unknown factor holds"
}

fn describe_warning(ahead: Warning?) -> Text {
  warning = ahead else return ""
  line("  Ahead: continuity on {warning.continuity_on}, and then {warning.band.name}")
}

fn describe_stretch(stretch: Stretch?) -> Text {
  recent = stretch else return ""
  line("  Recent stretch: {recent.from} to {recent.to}")
    + line("    whole alone    {recent.whole_band.name}")
    + line("    stretch alone  {recent.stretch_band.name}")
}

fn factor_rows(finding: Finding, verdict: Verdict) -> List<List<Text>> {
  factor = finding.factor
  var notes = List<Text>()
  if finding.in_practice is none and finding.points_to == :employment { notes.push("by contract") }

  var sides = List<List<Text>>()
  if factor != :continuity
      and verdict.stretch is some(recent)
      and finding.comparison is some(both) {
    if describe_basis(both.basis, factor) is some(note) { notes.push(note) }
    sides = [
      side_row("whole", factor, both.in_whole, verdict.practice),
      side_row("stretch", factor, both.in_stretch, recent.practice),
    ]
  } else {
    notes.push(evidence(factor, finding.in_practice, verdict.practice))
  }

  var row: List<Text> = [label(factor), finding.points_to.name]
  if not notes.is_empty() { row.push(notes.join("; ")) }
  [row] + sides
}

fn describe_basis(basis: Basis, factor: Factor) -> Text? {
  match basis {
    :whole => none
    :recent_practice => "CHANGED: decided by recent practice"
    :stale_evidence if factor == :fixed_hours => "STALE: ask for recent logs with times"
    :stale_evidence if factor == :financial_dependence =>
      "STALE: ask for recent invoices and other income"
    :stale_evidence => "STALE: ask the question again"
  }
}

fn side_row(side: Str, factor: Factor, shown: Bool?, practice: Practice) -> List<Text> {
  leaning: Text = match shown {
    some(true) => "employment"
    some(false) => "independence"
    none => "unknown"
  }

  ["  {side}", leaning, evidence(factor, shown, practice)]
}

fn evidence(factor: Factor, shown: Bool?, practice: Practice) -> Text {
  match factor {
    :continuity => practice.engaged_days.with_noun("day", "days")
    :fixed_hours => {
      if practice.thin_hours is some(thin) {
        return "times on {thin.covered_days} of {thin.out_of} logged dates, too few to tell"
      }

      days = practice.hours.logged_days.with_noun("day", "days")
      if shown is none { return "hours logged on {days}, too few to tell" }
      "{practice.hours.regular_days} of {days} started at about the same time"
    }
    :financial_dependence => {
      if practice.thin_income is some(thin) {
        days = thin.out_of.with_noun("day", "days")
        return "more than 0 dong invoiced for {thin.covered_days} of {days}, too few to tell"
      }

      income = practice.income else return "needs invoices, and other income for the same days"
      percent = income.from_company * 100 / income.total()
      "{percent}% of {income.total().text().with_commas()} dong came from the company"
    }
    :supervision => describe_replies(practice.supervision)
    :company_equipment => describe_replies(practice.company_equipment)
    :personal_service => describe_replies(practice.personal_service)
  }
}

fn describe_replies(replies: Replies) -> Text {
  var parts = List<Text>()
  if not replies.yes.is_empty() { parts.push("yes from {replies.yes.join(", ")}") }
  if not replies.no.is_empty() { parts.push("no from {replies.no.join(", ")}") }
  if parts.is_empty() { return "unanswered" }
  start = replies.before_contract else return parts.join("; ")
  "{parts.join("; ")}, about the time before the contract of {start}"
}

fn contradiction_row(contradiction: Contradiction) -> List<Text> {
  match contradiction {
    :no_contract(work) => [
      "dates",
      "{work.days.with_noun("day", "days")} logged or invoiced outside any contract",
    ]
    :term(term) => {
      (paper, practice) = if term.in_practice { ("no", "yes") } else { ("yes", "no") }
      source = if term.is_recent == true { "recent practice" } else { "practice" }
      [label(term.factor), "{paper} in {term.contracts.join(", ")}, but {practice} in {source}"]
    }
  }
}

fn change_rows(verdict: Verdict) -> List<List<Text>> {
  var rows = List<List<Text>>()
  for at, change in verdict.changes {
    is_alternative = at > 0 and verdict.changes[at - 1].band == change.band
    goal: Text = if is_alternative { "  or" } else { "for {change.band.name}" }
    rows.push([goal, change.factors.map(label).join(" + ")])
  }

  rows
}
