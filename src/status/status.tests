import ./drawn { DrawnFreelancer, DrawnRules, LastDay }
import ./model
import ./samples { contract, date, demo_records, demo_rules, invoice }

fn summary(given: Records) -> List<Text> {
  assess(given, demo_rules())
    .map(one => "{one.freelancer} {one.from} {one.to} {one.verdict.band.name}")
}

test "each engagement of each freelancer is assessed on its own" {
  expect summary(demo_records()) == [
    "F1 2025-09-01 2026-12-31 employee",
    "F2 2026-01-05 2026-02-27 contractor",
    "F2 2026-10-01 2026-12-31 employee",
  ]
}

test "the order of a freelancer's records makes no difference" {
  var given = demo_records()
  for edit freelancer in given.freelancers {
    freelancer.contracts.reverse()
    freelancer.invoices.reverse()
    freelancer.work_logs.reverse()
    freelancer.answers.reverse()
  }

  expect summary(given) == summary(demo_records())
}

test "an engagement can fill the whole calendar" {
  always = Freelancer {
    id: "F1",
    name: "An",
    contracts: [contract("A", "0000-01-01", "9999-12-31")],
  }

  expect summary(Records { as_of: date("9999-12-31"), freelancers: [always] })
    == ["F1 0000-01-01 9999-12-31 employee"]
}

test "work in the future is refused" {
  var logged = demo_records(), invoiced = demo_records()
  logged.freelancers[0].work_logs[0].date = date("2027-01-01")
  invoiced.freelancers[0].invoices.push(invoice("2027-01-01", "2027-01-31", 1))
  expect summary(logged) fails Refusal { reason: :future_work(_), .. }
  expect summary(invoiced) fails Refusal { reason: :future_work(_), .. }
}

test "work on the day of the assessment isn't in the future" {
  var given = demo_records()
  given.freelancers[0].work_logs[4].date = given.as_of
  given.freelancers[0].invoices.push(invoice("2026-12-31", "2027-01-31", 1))
  expect summary(given) == summary(demo_records())
}

test "answers that belong to no engagement are refused, and not dropped" {
  var given = demo_records()
  given.freelancers[1].answers[0].about = date("2026-02-28")
  expect summary(given) fails Refusal { freelancer: "F2", reason: :stray_answers(_) }
}

test "a yes about a free day between two renewals counts for their engagement" {
  var given = demo_records()
  given.freelancers[0].answers[1].about = date("2026-03-05")
  expect assess(given, demo_rules()) == assess(demo_records(), demo_rules())
}

test "whole records under drawn rules match the model" (
  people: [DrawnFreelancer; 2],
  last_day: LastDay,
  supplied: DrawnRules,
) {
  given = drawn.records_of(people, last_day)
  calendar = drawn.day(0).through(given.as_of)
  expected = given.freelancers.flat_map(one => model.assessments(one, calendar, supplied.rules()))
  found = assess(given, supplied.rules())
  expect found.map(with_changes_sorted) == expected.map(with_changes_sorted)
  for one in found {
    expect one.verdict.changes.map(change => (Int(change.band), change.factors.size)).is_sorted()
  }
}

fn with_changes_sorted(take one: Assessment) -> Assessment {
  one.verdict.changes.sort_by(change => change.factors.sum(factor => 1 << Int(factor)))
  one
}
