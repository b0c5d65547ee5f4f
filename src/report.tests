import ./status/drawn { DrawnFreelancer, DrawnRules, LastDay }
import ./status/records { Answers, Freelancer, Records, Terms, WorkLog }
import ./status/rules { Rules }
import ./status/samples { contract, date, demo_rules, shift }

// Returns the rows of one section, with single spaces between their words.
fn rows_under(title: Text, printed: Text) -> List<Text> {
  lines = printed.lines()
  at = lines.find_where(one => one.starts_with("  {title}:")) else panic("there's such a section")
  rest = lines[at + 1..]
  size = rest.find_where(one => not one.starts_with("    ")) else rest.size
  rest[..size].map(row => row.words().list().join(" "))
}

fn yes_or_no(is_yes: Bool) -> Str {
  if is_yes { "yes" } else { "no" }
}

test "the report has each band, finding, contradiction and change" (
  person: DrawnFreelancer,
  last_day: LastDay,
  supplied: DrawnRules,
) {
  assessments = status.assess(drawn.records_of([person], last_day), supplied.rules())
  whole = text(assessments)
  parts = whole.split_text("\n\n").list()
  expect parts.size == max(assessments.size, 1)
  for at, one in assessments {
    verdict = one.verdict
    lines = parts[at].lines()
    (band, lower) = (verdict.band.name, verdict.band_without_unknowns.name)
    doubt: Text = if band == lower {
      ""
    } else {
      " for now, but {lower} if no unknown factor holds"
    }

    expect lines[0] == "Name 0 (F0), {one.from} to {one.to}"
    expect lines[1] == "  Band: {band.upper_ascii()}{doubt}"
    expect (lines[2] == "  Contracts: none") == one.contracts.is_empty()

    factor_rows = rows_under("Factors", parts[at])
    for row, finding in verdict.findings {
      name = finding.factor.name.replace("_", " ")
      expect factor_rows[row].starts_with("{name} {finding.points_to.name} ")
    }

    expect rows_under("Tests", parts[at])
      == verdict.tests.map(run => "{run.name} {run.band.name} {run.score} of {run.out_of}")
    expect rows_under("Contradictions", parts[at]) == verdict.contradictions.map(in_words)

    suggested = rows_under("What would have to change", parts[at])
    expect suggested.size == verdict.changes.size
    for row, change in verdict.changes {
      goal = suggested[..row + 1].last_where(earlier => not earlier.starts_with("or "))
      wanted = change.factors.map(factor => factor.name.replace("_", " ")).join(" + ")
      expect goal?.starts_with("for {change.band.name} ") == true
      expect suggested[row].trim_prefix("or ").trim_prefix("for {change.band.name} ") == wanted
    }
  }
}

fn in_words(contradiction: Contradiction) -> Text {
  match contradiction {
    :no_contract(work) => {
      unit = if work.days == 1 { "day" } else { "days" }
      "dates {work.days} {unit} logged or invoiced outside any contract"
    }
    :term(term) => {
      paper = "{yes_or_no(not term.in_practice)} in {term.contracts.join(", ")}"
      "{term.factor.name.replace("_", " ")} {paper}, but {yes_or_no(term.in_practice)} in practice"
    }
  }
}

fn report_on(freelancer: Freelancer, supplied: Rules = demo_rules()) -> Text {
  text(status.assess(Records { as_of: date("2026-12-31"), freelancers: [freelancer] }, supplied))
}

fn row_for(factor: Factor, printed: Text) -> Text {
  rows_under("Factors", printed)[Int(factor)].trim_prefix("{label(factor)} ")
}

// The logs are of 2 March and the days after it, and end at 18:00.
fn in_march(starts: [Str], terms: Terms = Terms {}) -> Freelancer {
  Freelancer {
    id: "F1",
    name: "An",
    contracts: [contract("A", "2026-03-01", "2026-03-31", terms)],
    work_logs: List.filled_by(
      starts.size,
      at => shift("2026-03-{(at + 2).zero_pad(2)}", starts[at], "18:00"),
    ),
  }
}

test "overtime and a Saturday morning don't make the hours free" {
  var freelancer = in_march(["09:00"; 6], Terms { fixed_hours: false })
  freelancer.work_logs[1] = shift("2026-03-03", "09:00", "20:00")
  freelancer.work_logs[3] = shift("2026-03-05", "09:00", "20:00")
  freelancer.work_logs[5] = shift("2026-03-07", "09:00", "12:00")
  freelancer.answers.push(Answers {
    by: "Lead",
    about: date("2026-03-31"),
    supervision: true,
    company_equipment: false,
    personal_service: true,
  })

  printed = report_on(freelancer)
  expect row_for(:fixed_hours, printed) == "employment 6 of 6 days started at about the same time"
  expect rows_under("Contradictions", printed) == ["fixed hours no in A, but yes in practice"]
  expect printed.lines()[1] == "  Band: EMPLOYEE"
  expect rows_under("Tests", printed)[1] == "Overall picture employee 9 of 12"
}

test "starts agree if they're within the tolerance of one time" {
  expect row_for(:fixed_hours, report_on(in_march(["08:30", "09:30", "09:00", "09:00", "14:00"])))
    == "employment 4 of 5 days started at about the same time"
  expect row_for(:fixed_hours, report_on(in_march(["08:30", "09:31", "09:00", "09:00", "14:00"])))
    == "independence 3 of 5 days started at about the same time"
}
