import ./status/drawn { DrawnFreelancer, DrawnRules, LastDay }
import ./status/records { Answers, Freelancer, Invoice, Records, Terms, WorkLog }
import ./status/rules { Rules }
import ./status/samples { contract, daily_logs, date, demo_rules, erratic, invoice, work_log }

// Returns the rows of one section, with single spaces between their words.
fn rows_under(title: Text, printed: Text) -> List<Text> {
  lines = printed.lines()
  at = lines.find_where(one => one.starts_with("  {title}:")) else panic("there's such a section")
  rest = lines[at + 1..]
  size = rest.find_where(one => not one.starts_with("    ")) else rest.size
  rest[..size].map(row => row.words().list().join(" "))
}

fn yes_or_no(is_yes: Bool) -> Str {
  if is_yes { "yes" } else { "no" }
}

fn leaning_of(shown: Bool?) -> Str {
  held = shown else return "unknown"
  if held { "employment" } else { "independence" }
}

test "the report has each band, finding, contradiction and change" (
  person: DrawnFreelancer,
  last_day: LastDay,
  supplied: DrawnRules,
) {
  assessments = status.assess(drawn.records_of([person], last_day), supplied.rules())
  whole = text(assessments)
  parts = whole.split_text("\n\n").list()
  expect parts.size == max(assessments.size, 1)
  for at, one in assessments {
    verdict = one.verdict
    var lines = parts[at].lines()
    if one.ahead is some(warning) {
      expect lines.remove(2)
        == "  Ahead: continuity on {warning.continuity_on}, and then {warning.band.name}"
    }

    (band, lower) = (verdict.band.name, verdict.band_without_unknowns.name)
    doubt: Text = if band == lower {
      ""
    } else {
      " for now, but {lower} if no unknown factor holds"
    }

    expect lines[0] == "Name 0 (F0), {one.from} to {one.to}"
    expect lines[1] == "  Band: {band.upper_ascii()}{doubt}"
    expect (lines[2] == "  Contracts: none") == one.contracts.is_empty()

    if verdict.stretch is some(recent) {
      expect lines[3] == "  Recent stretch: {recent.from} to {recent.to}"
      expect rows_under("Recent stretch", parts[at])
        == ["whole alone {recent.whole_band.name}", "stretch alone {recent.stretch_band.name}"]
    } else {
      expect lines[3] == "  Factors:"
    }

    rows = rows_under("Factors", parts[at])
    var next = 0
    for finding in verdict.findings {
      start = "{finding.factor.name.replace("_", " ")} {finding.points_to.name}"
      if finding.comparison is some(both) and finding.factor != :continuity {
        expect rows[next].starts_with(start)
        expect rows[next].contains("CHANGED") == (both.basis == :recent_practice)
        expect rows[next].contains("STALE") == (both.basis == :stale_evidence)
        expect rows[next + 1].starts_with("whole {leaning_of(both.in_whole)} ")
        expect rows[next + 2].starts_with("stretch {leaning_of(both.in_stretch)} ")
        next += 3
      } else {
        expect rows[next].starts_with("{start} ")
        next += 1
      }
    }

    expect next == rows.size

    expect rows_under("Tests", parts[at])
      == verdict.tests.map(run => "{run.name} {run.band.name} {run.score} of {run.out_of}")
    expect rows_under("Contradictions", parts[at]) == verdict.contradictions.map(in_words)

    suggested = rows_under("What would have to change", parts[at])
    expect suggested.size == verdict.changes.size
    for row, change in verdict.changes {
      goal = suggested[..row + 1].last_where(earlier => not earlier.starts_with("or "))
      wanted = change.factors.map(factor => factor.name.replace("_", " ")).join(" + ")
      expect goal?.starts_with("for {change.band.name} ") == true
      expect suggested[row].trim_prefix("or ").trim_prefix("for {change.band.name} ") == wanted
    }
  }
}

fn in_words(contradiction: Contradiction) -> Text {
  match contradiction {
    :no_contract(work) => {
      unit = if work.days == 1 { "day" } else { "days" }
      "dates {work.days} {unit} logged or invoiced outside any contract"
    }
    :term(term) => {
      paper = "{yes_or_no(not term.in_practice)} in {term.contracts.join(", ")}"
      when = if term.is_recent else false { "recent " } else { "" }
      practice = "{yes_or_no(term.in_practice)} in {when}practice"
      "{term.factor.name.replace("_", " ")} {paper}, but {practice}"
    }
  }
}

fn report_on(freelancer: Freelancer, supplied: Rules = demo_rules()) -> Text {
  text(samples.assessments_of(freelancer, supplied))
}

fn row_for(factor: Factor, printed: Text) -> Text {
  rows_under("Factors", printed)[Int(factor)].trim_prefix("{label(factor)} ")
}

// The logs are of 2 March and the days after it, and end at 18:00.
fn in_march(starts: [Str], terms: Terms = Terms {}) -> Freelancer {
  Freelancer {
    id: "F1",
    name: "An",
    contracts: [contract("A", "2026-03-01", "2026-03-31", terms)],
    work_logs: daily_logs("2026-03-02", starts),
  }
}

test "overtime and a Saturday morning don't make the hours free" {
  var freelancer = in_march(["09:00"; 6], Terms { fixed_hours: false })
  freelancer.work_logs[1] = work_log("2026-03-03", "09:00", "20:00")
  freelancer.work_logs[3] = work_log("2026-03-05", "09:00", "20:00")
  freelancer.work_logs[5] = work_log("2026-03-07", "09:00", "12:00")
  freelancer.answers.push(Answers {
    by: "Lead",
    about: date("2026-03-31"),
    supervision: true,
    company_equipment: false,
    personal_service: true,
  })

  printed = report_on(freelancer)
  expect row_for(:fixed_hours, printed) == "employment 6 of 6 days started at about the same time"
  expect rows_under("Contradictions", printed) == ["fixed hours no in A, but yes in practice"]
  expect printed.lines()[1] == "  Band: EMPLOYEE"
  expect rows_under("Tests", printed)[1] == "Overall picture employee 9 of 12"
}

test "starts agree if they're within the tolerance of one time" {
  expect row_for(:fixed_hours, report_on(in_march(["08:30", "09:30", "09:00", "09:00", "14:00"])))
    == "employment 4 of 5 days started at about the same time"
  expect row_for(:fixed_hours, report_on(in_march(["08:30", "09:31", "09:00", "09:00", "14:00"])))
    == "independence 3 of 5 days started at about the same time"
}

// Five starts, and then logs with no times from 7 March.
fn partly_timed(starts: [Str; 5], until: Text, terms: Terms = Terms {}) -> Freelancer {
  var freelancer = in_march(starts, terms)
  for day in date("2026-03-07").through(date(until)) {
    freelancer.work_logs.push(WorkLog { date: day })
  }

  freelancer
}

test "erratic days show free hours only if half of the logged dates have times" {
  half = report_on(partly_timed(erratic, "2026-03-11"))
  expect row_for(:fixed_hours, half) == "independence 1 of 5 days started at about the same time"
  expect half.lines()[1].starts_with("  Band: BORDERLINE")

  less = report_on(partly_timed(erratic, "2026-03-12"))
  expect row_for(:fixed_hours, less) == "unknown times on 5 of 11 logged dates, too few to tell"
  expect less.lines()[1].starts_with("  Band: EMPLOYEE for now")
}

test "a date counts once however many logs it has, and equal times count as none" {
  var freelancer = partly_timed(erratic, "2026-03-11")
  freelancer.work_logs.append(copy freelancer.work_logs)
  freelancer.work_logs.push(WorkLog { date: date("2026-03-02") })
  freelancer.work_logs.push(work_log("2026-03-12", "09:00:00", "09:00:30"))
  expect row_for(:fixed_hours, report_on(freelancer))
    == "unknown times on 5 of 11 logged dates, too few to tell"
}

test "thin evidence of fixed hours stands" {
  expect row_for(:fixed_hours, report_on(partly_timed(["09:00"; 5], "2026-03-12")))
    == "employment 5 of 5 days started at about the same time"
}

test "thin evidence contradicts no term" {
  printed = report_on(partly_timed(erratic, "2026-03-12", Terms { fixed_hours: true }))
  expect row_for(:fixed_hours, printed)
    == "employment by contract; times on 5 of 11 logged dates, too few to tell"
  expect printed.contains("  Contradictions: none\n")
}

test "the lawyer sets how much the evidence has to cover" {
  (percent, expected) = each(("45", "independence "), ("46", "unknown "))
  supplied = Rules.from_json(samples.rules_with_coverage(percent))
  printed = report_on(partly_timed(erratic, "2026-03-12"), supplied)
  expect row_for(:fixed_hours, printed).starts_with(expected)
}

fn dependence_with(take invoices: List<Invoice>) -> Text {
  freelancer = Freelancer {
    id: "F1",
    name: "An",
    contracts: [contract("A", "2026-01-01", "2026-12-31")],
    invoices,
    other_income: [invoice("2026-01-01", "2026-12-31", 730_000_000)],
  }

  row_for(:financial_dependence, report_on(freelancer))
}

test "invoices show independence only if they cover half of the days" {
  expect dependence_with([invoice("2026-01-01", "2026-07-02", 100_000_000)])
    == "independence 21% of 466,000,000 dong came from the company"
  expect dependence_with([invoice("2026-01-01", "2026-07-01", 100_000_000)])
    == "unknown more than 0 dong invoiced for 182 of 365 days, too few to tell"
}

test "one day, an invoice of 0 dong or the same months twice don't clear a year" {
  spring = invoice("2026-01-01", "2026-04-30", 10_000_000)
  expect dependence_with([invoice("2026-01-01", "2026-01-01", 1_000_000)])
    == "unknown more than 0 dong invoiced for 1 of 365 days, too few to tell"
  expect dependence_with([invoice("2026-01-01", "2026-12-31", 0)])
    == "unknown more than 0 dong invoiced for 0 of 365 days, too few to tell"
  expect dependence_with([spring, spring])
    == "unknown more than 0 dong invoiced for 120 of 365 days, too few to tell"
}

test "thin evidence of dependence stands" {
  expect dependence_with([invoice("2026-01-01", "2026-01-01", 6_000_000)])
    == "employment 75% of 8,000,000 dong came from the company"
}

// B is the renewal for 2026, and admits supervision.
fn report_with_a_no(about: Text, first_terms: Terms = Terms {}) -> Text {
  report_on(Freelancer {
    id: "F1",
    name: "An",
    contracts: [
      contract("A", "2024-01-01", "2025-12-31", first_terms),
      contract("B", "2026-01-01", "2026-12-31", Terms { supervision: true }),
    ],
    answers: [Answers { by: "Lead", about: date(about), supervision: false }],
  })
}

test "an old no doesn't cancel a later admission" {
  printed = report_with_a_no(each("2024-06-01", "2025-12-31"))
  expect row_for(:supervision, printed)
    == "employment by contract; no from Lead, about the time before the contract of 2026-01-01"
  expect printed.contains("  Contradictions: none\n")
  expect rows_under("Tests", printed)[1] == "Overall picture employee 12 of 12"
}

test "a no about the first admission's start, or a later day, counts for the whole engagement" {
  on_the_day = report_with_a_no("2026-01-01")
  expect row_for(:supervision, on_the_day) == "independence no from Lead"
  expect rows_under("Contradictions", on_the_day) == ["supervision yes in B, but no in practice"]

  both_admit = report_with_a_no("2024-06-01", Terms { supervision: true })
  expect row_for(:supervision, both_admit) == "independence no from Lead"
  expect rows_under("Contradictions", both_admit) == ["supervision yes in A, B, but no in practice"]
}

test "each factor but continuity shows both the whole's evidence and the stretch's" {
  printed = report_on(samples.drifted(), samples.recent_rules())
  expect printed.lines()[3] == "  Recent stretch: 2026-07-01 to 2026-12-31"
  expect rows_under("Recent stretch", printed)
    == ["whole alone contractor", "stretch alone borderline"]
  expect rows_under("Factors", printed)[..10] == [
    "continuity employment 730 days",
    "fixed hours employment CHANGED: decided by recent practice",
    "whole independence 6 of 10 days started at about the same time",
    "stretch employment 5 of 5 days started at about the same time",
    "financial dependence employment CHANGED: decided by recent practice",
    "whole independence 37% of 800,000,000 dong came from the company",
    "stretch employment 100% of 200,000,000 dong came from the company",
    "supervision independence",
    "whole independence no from Lead",
    "stretch independence no from Lead",
  ]
  expect rows_under("Contradictions", printed)
    == ["fixed hours no in B, but yes in recent practice"]
}

test "stale evidence says what to ask for" {
  var freelancer = samples.drifted(noes_about: "2026-06-30")
  freelancer.work_logs.truncate(7)
  freelancer.other_income.truncate(1)
  for edit signed in freelancer.contracts { signed.terms.supervision = true }

  printed = report_on(freelancer, samples.recent_rules())
  expect rows_under("Factors", printed)[1..10] == [
    "fixed hours unknown STALE: ask for recent logs with times",
    "whole independence 3 of 7 days started at about the same time",
    "stretch unknown hours logged on 2 days, too few to tell",
    "financial dependence unknown STALE: ask for recent invoices and other income",
    "whole independence 37% of 800,000,000 dong came from the company",
    "stretch unknown needs invoices, and other income for the same days",
    "supervision employment by contract; STALE: ask the question again",
    "whole independence no from Lead",
    "stretch unknown unanswered",
  ]
  expect rows_under("Contradictions", printed) == ["supervision yes in A, but no in practice"]
}
