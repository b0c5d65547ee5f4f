import ./status/drawn { DrawnFreelancer, DrawnRules, LastDay }
import ./status/records { Freelancer, Terms }
import ./status/rules { Rules }
import ./status/samples { demo_rules, erratic, invoice }

// Returns the rows of one section, with single spaces between their words.
fn rows_under(title: Text, printed: Text) -> List<Text> {
  lines = printed.lines()
  at = lines.find_where(one => one.starts_with("  {title}:")) else panic("there's such a section")
  rest = lines[at + 1..]
  size = rest.find_where(one => not one.starts_with("    ")) else rest.size
  rest[..size].map(row => row.words().list().join(" "))
}

fn yes_or_no(is_yes: Bool) -> Str {
  if is_yes { "yes" } else { "no" }
}

fn leaning_of(shown: Bool?) -> Str {
  held = shown else return "unknown"
  if held { "employment" } else { "independence" }
}

test "the report has each band, finding, contradiction and change" (
  person: DrawnFreelancer,
  last_day: LastDay,
  supplied: DrawnRules,
) {
  assessments = status.assess(drawn.records_of([person], last_day), supplied.rules())
  whole = text(assessments)
  parts = whole.split_text("\n\n").list()
  expect parts.size == max(assessments.size, 1)
  for at, one in assessments {
    verdict = one.verdict
    var lines = parts[at].lines()
    if one.ahead is some(warning) {
      expect lines.remove(2)
        == "  Ahead: continuity on {warning.continuity_on}, and then {warning.band.name}"
    }

    (band, lower) = (verdict.band.name, verdict.band_without_unknowns.name)
    doubt: Text = if band == lower {
      ""
    } else {
      " for now, but {lower} if no unknown factor holds"
    }

    expect lines[0] == "Name 0 (F0), {one.from} to {one.to}"
    expect lines[1] == "  Band: {band.upper_ascii()}{doubt}"
    expect (lines[2] == "  Contracts: none") == one.contracts.is_empty()

    if verdict.stretch is some(recent) {
      expect lines[3] == "  Recent stretch: {recent.from} to {recent.to}"
      expect rows_under("Recent stretch", parts[at])
        == ["whole alone {recent.whole_band.name}", "stretch alone {recent.stretch_band.name}"]
    } else {
      expect lines[3] == "  Factors:"
    }

    rows = rows_under("Factors", parts[at])
    var next = 0
    for finding in verdict.findings {
      start = "{finding.factor.name.replace("_", " ")} {finding.points_to.name}"
      if finding.comparison is some(both) and finding.factor != :continuity {
        expect rows[next].starts_with(start)
        expect rows[next].contains("CHANGED") == (both.basis == :recent_practice)
        expect rows[next].contains("STALE") == (both.basis == :stale_evidence)
        expect rows[next + 1].starts_with("whole {leaning_of(both.in_whole)} ")
        expect rows[next + 2].starts_with("stretch {leaning_of(both.in_stretch)} ")
        next += 3
      } else {
        expect rows[next].starts_with("{start} ")
        next += 1
      }
    }

    expect next == rows.size

    expect rows_under("Tests", parts[at])
      == verdict.tests.map(run => "{run.name} {run.band.name} {run.score} of {run.out_of}")
    expect rows_under("Contradictions", parts[at]) == verdict.contradictions.map(in_words)

    suggested = rows_under("What would have to change", parts[at])
    expect suggested.size == verdict.changes.size
    for row, change in verdict.changes {
      goal = suggested[..row + 1].last_where(earlier => not earlier.starts_with("or "))
      wanted = change.factors.map(factor => factor.name.replace("_", " ")).join(" + ")
      expect goal?.starts_with("for {change.band.name} ") == true
      expect suggested[row].trim_prefix("or ").trim_prefix("for {change.band.name} ") == wanted
    }
  }
}

fn in_words(contradiction: Contradiction) -> Text {
  match contradiction {
    :no_contract(work) => {
      unit = if work.days == 1 { "day" } else { "days" }
      "dates {work.days} {unit} logged or invoiced outside any contract"
    }
    :term(term) => {
      paper = "{yes_or_no(not term.in_practice)} in {term.contracts.join(", ")}"
      when = if term.is_recent else false { "recent " } else { "" }
      practice = "{yes_or_no(term.in_practice)} in {when}practice"
      "{term.factor.name.replace("_", " ")} {paper}, but {practice}"
    }
  }
}

fn report_on(freelancer: Freelancer, supplied: Rules = demo_rules()) -> Text {
  text(samples.assessments_of(freelancer, supplied))
}

fn row_for(factor: Factor, printed: Text) -> Text {
  rows_under("Factors", printed)[Int(factor)].trim_prefix("{label(factor)} ")
}

test "too few working days are given as the reason" {
  logs = samples.office_week() + [7, 9].map(day => samples.december(day, "22:00", "08:00"))
  expect row_for(:fixed_hours, report_on(samples.under_contract("2026-12-06", "2026-12-13", logs)))
    == "unknown hours logged on 3 days, too few to tell"
}

test "hours that cover too little give both counts, and say if a contract admits them" {
  (terms, row) = each(
    (Terms {}, "unknown times on 5 of 11 logged dates, too few to tell"),
    (
      Terms { fixed_hours: true },
      "employment by contract; times on 5 of 11 logged dates, too few to tell",
    ),
  )
  printed = report_on(samples.partly_timed(erratic, "2026-03-12", terms))
  expect row_for(:fixed_hours, printed) == row
  expect printed.contains("  Contradictions: none\n")
}

test "dependence gives the company's share rounded down, or the days that fall short" {
  (last_day, dong, row) = each(
    ("2026-07-02", 100_000_000, "independence 21% of 466,000,000 dong came from the company"),
    ("2026-01-01", 6_000_000, "employment 75% of 8,000,000 dong came from the company"),
    (
      "2026-07-01",
      100_000_000,
      "unknown more than 0 dong invoiced for 182 of 365 days, too few to tell",
    ),
    (
      "2026-01-01",
      1_000_000,
      "unknown more than 0 dong invoiced for 1 of 365 days, too few to tell",
    ),
    ("2026-12-31", 0, "unknown more than 0 dong invoiced for 0 of 365 days, too few to tell"),
  )
  printed = report_on(samples.with_other_clients([invoice("2026-01-01", last_day, dong)]))
  expect row_for(:financial_dependence, printed) == row
}

test "a no that's set aside is shown with the start of the contract" {
  expect row_for(:supervision, report_on(samples.denying_supervision("2025-12-31")))
    == "employment by contract; no from Lead, about the time before the contract of 2026-01-01"
  expect row_for(:supervision, report_on(samples.denying_supervision("2026-01-01")))
    == "independence no from Lead"
}

test "each factor but continuity shows both the whole's evidence and the stretch's" {
  printed = report_on(samples.drifted(), samples.recent_rules())
  expect printed.lines()[3] == "  Recent stretch: 2026-07-01 to 2026-12-31"
  expect rows_under("Recent stretch", printed)
    == ["whole alone contractor", "stretch alone borderline"]
  expect rows_under("Factors", printed)[..10] == [
    "continuity employment 730 days",
    "fixed hours employment CHANGED: decided by recent practice",
    "whole independence 6 of 10 days started at about the same time",
    "stretch employment 5 of 5 days started at about the same time",
    "financial dependence employment CHANGED: decided by recent practice",
    "whole independence 37% of 800,000,000 dong came from the company",
    "stretch employment 100% of 200,000,000 dong came from the company",
    "supervision independence",
    "whole independence no from Lead",
    "stretch independence no from Lead",
  ]
  expect rows_under("Contradictions", printed)
    == ["fixed hours no in B, but yes in recent practice"]
}

test "stale evidence says what to ask for" {
  var freelancer = samples.drifted(noes_about: "2026-06-30")
  freelancer.work_logs.truncate(7)
  freelancer.other_income.truncate(1)
  for edit signed in freelancer.contracts { signed.terms.supervision = true }

  printed = report_on(freelancer, samples.recent_rules())
  expect rows_under("Factors", printed)[1..10] == [
    "fixed hours unknown STALE: ask for recent logs with times",
    "whole independence 3 of 7 days started at about the same time",
    "stretch unknown hours logged on 2 days, too few to tell",
    "financial dependence unknown STALE: ask for recent invoices and other income",
    "whole independence 37% of 800,000,000 dong came from the company",
    "stretch unknown needs invoices, and other income for the same days",
    "supervision employment by contract; STALE: ask the question again",
    "whole independence no from Lead",
    "stretch unknown unanswered",
  ]
  expect rows_under("Contradictions", printed) == ["supervision yes in A, but no in practice"]
}
