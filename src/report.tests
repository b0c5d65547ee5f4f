import ./status/drawn { DrawnFreelancer, DrawnRules, LastDay }

// Returns the rows of one section, with single spaces between their words.
fn rows_under(title: Text, printed: Text) -> List<Text> {
  lines = printed.lines()
  at = lines.find_where(one => one.starts_with("  {title}:")) else panic("there's such a section")
  rest = lines[at + 1..]
  size = rest.find_where(one => not one.starts_with("    ")) else rest.size
  rest[..size].map(row => row.words().list().join(" "))
}

fn yes_or_no(is_yes: Bool) -> Str {
  if is_yes { "yes" } else { "no" }
}

test "the report has each band, finding, contradiction and change" (
  person: DrawnFreelancer,
  last_day: LastDay,
  supplied: DrawnRules,
) {
  assessments = status.assess(drawn.records_of([person], last_day), supplied.rules())
  whole = text(assessments)
  parts = whole.split_text("\n\n").list()
  expect parts.size == max(assessments.size, 1)
  for at, one in assessments {
    verdict = one.verdict
    lines = parts[at].lines()
    (band, lower) = (verdict.band.name, verdict.band_without_unknowns.name)
    doubt: Text = if band == lower {
      ""
    } else {
      " for now, but {lower} if no unknown factor holds"
    }

    expect lines[0] == "Name 0 (F0), {one.from} to {one.to}"
    expect lines[1] == "  Band: {band.upper_ascii()}{doubt}"
    expect (lines[2] == "  Contracts: none") == one.contracts.is_empty()

    factor_rows = rows_under("Factors", parts[at])
    for row, finding in verdict.findings {
      name = finding.factor.name.replace("_", " ")
      expect factor_rows[row].starts_with("{name} {finding.points_to.name} ")
    }

    expect rows_under("Tests", parts[at])
      == verdict.tests.map(run => "{run.name} {run.band.name} {run.score} of {run.out_of}")
    expect rows_under("Contradictions", parts[at]) == verdict.contradictions.map(in_words)

    suggested = rows_under("What would have to change", parts[at])
    expect suggested.size == verdict.changes.size
    for row, change in verdict.changes {
      goal = suggested[..row + 1].last_where(earlier => not earlier.starts_with("or "))
      wanted = change.factors.map(factor => factor.name.replace("_", " ")).join(" + ")
      expect goal?.starts_with("for {change.band.name} ") == true
      expect suggested[row].trim_prefix("or ").trim_prefix("for {change.band.name} ") == wanted
    }
  }
}

fn in_words(contradiction: Contradiction) -> Text {
  match contradiction {
    :no_contract(work) => {
      unit = if work.days == 1 { "day" } else { "days" }
      "dates {work.days} {unit} logged or invoiced outside any contract"
    }
    :term(term) => {
      paper = "{yes_or_no(not term.in_practice)} in {term.contracts.join(", ")}"
      "{term.factor.name.replace("_", " ")} {paper}, but {yes_or_no(term.in_practice)} in practice"
    }
  }
}
