import ./samples {
  assessment_of, assessments_of, contract, date, invoice, rules_with_gap, work_log,
}
import ./verdicts { UncontractedWork }

// February and March, which have 59 days, lie between the two contracts.
fn with_a_break() -> Freelancer {
  Freelancer {
    id: "F1",
    name: "An",
    contracts: [
      contract("B", "2026-04-01", "2026-04-30"),
      contract("A", "2026-01-01", "2026-01-31"),
    ],
  }
}

fn found(freelancer: Freelancer, gap: Size) -> List<Engagement> {
  find(freelancer, date("2026-12-31"), gap)
}

test "renewals are one engagement only if they're less than the gap apart" {
  expect found(with_a_break(), 60).map(one => one.engaged_days) == [61]
  expect found(with_a_break(), 59).map(one => one.engaged_days) == [31, 30]
}

test "a day that's in two contracts, an invoice and a log counts once" {
  var freelancer = with_a_break()
  freelancer.contracts.push(contract("C", "2026-01-20", "2026-02-02"))
  freelancer.invoices = [invoice("2026-01-01", "2026-01-31", 1)]
  freelancer.work_logs = [work_log("2026-01-21", "09:00", "18:00")]
  expect found(freelancer, 60).map(one => (one.engaged_days, one.contracted_days)) == [(63, 63)]
}

test "work that's logged during a break on paper closes the break" {
  freelancer = Freelancer { ..with_a_break(), work_logs: [WorkLog { date: date("2026-03-02") }] }
  expect found(freelancer, 30).map(one => (one.engaged_days, one.contracted_days)) == [(62, 61)]
}

test "so does work that's invoiced" {
  freelancer = Freelancer { ..with_a_break(), invoices: [invoice("2026-02-15", "2026-03-14", 1)] }
  expect found(freelancer, 30).map(one => (one.engaged_days, one.contracted_days)) == [(89, 61)]
}

test "work with no contract near it is an engagement of its own" {
  freelancer = Freelancer { ..with_a_break(), invoices: [invoice("2026-09-01", "2026-09-30", 1)] }
  expect found(freelancer, 30).map(one => one.contracts.size) == [1, 1, 0]
}

test "a weekend parts work that's only logged, if the gap is under 3" {
  dates =
    date("2026-12-07").through(date("2026-12-11")) + date("2026-12-14").through(date("2026-12-18"))
  freelancer = Freelancer {
    id: "F1",
    name: "An",
    work_logs: dates.map(day => WorkLog { date: day }),
  }

  weeks = assessments_of(freelancer, rules_with_gap(2))
  expect weeks.map(week => week.verdict.practice.engaged_days) == [5, 5]
  for week in weeks {
    expect week.verdict.contradictions == [:no_contract(UncontractedWork { days: 5 })]
  }

  both = assessment_of(freelancer, rules_with_gap(3))
  expect (both.from, both.to) == (date("2026-12-07"), date("2026-12-18"))
  expect both.verdict.practice.engaged_days == 10
  expect both.verdict.contradictions == [:no_contract(UncontractedWork { days: 10 })]
}

test "days after the assessment don't count" {
  running = Contract { id: "A", from: date("2026-12-01"), to: each(none, some(date("9999-12-31"))) }
  freelancer = Freelancer {
    ..with_a_break(),
    contracts: [running, contract("B", "2027-01-01", "2027-06-30")],
  }

  expect found(freelancer, 30).map(one => (one.engaged_days, one.contracts.size)) == [(31, 1)]
}

test "each engagement gets only its own evidence" {
  freelancer = Freelancer {
    ..with_a_break(),
    invoices: [invoice("2026-01-01", "2026-01-31", 1)],
    other_income: [invoice("2025-01-01", "2026-12-31", 2), invoice("2026-02-01", "2026-03-31", 3)],
    work_logs: [work_log("2026-04-01", "09:00", "18:00")],
    answers: [Answers { by: "Lead", about: date("2026-04-30") }],
  }

  both = found(freelancer, 30)
  expect both.map(one => one.contracts.map(signed => signed.id).join(",")) == ["A", "B"]
  expect both.map(one => one.invoices.size) == [1, 0]
  expect both.map(one => one.other_income.size) == [1, 1]
  expect both.map(one => one.work_logs.size) == [0, 1]
  expect both.map(one => one.answers.size) == [0, 1]
}

expect found(Freelancer { id: "F1", name: "An" }, 30).is_empty()

fn last_days_of(freelancer: Freelancer, days: Positive) -> Engagement {
  found(freelancer, 60)[0].last_days(days) else panic("the engagement is longer than that")
}

test "only an engagement that spans more days has a stretch, however few of them were engaged" {
  whole = found(with_a_break(), 60)[0]
  expect whole.last_days(each(120, Int.max_value())) is none
  expect whole.last_days(119)?.span
    == Span { first: date("2026-01-02").day_number(), last: date("2026-04-30").day_number() }
}

test "a stretch has the contracts that ran on any of its days, and counts its own days" {
  (days, ids, engaged) = each((90, "B,A", 31), (89, "B", 30), (1, "B", 1))
  stretch = last_days_of(with_a_break(), days)
  expect stretch.contracts.map(signed => signed.id).join(",") == ids
  expect (stretch.engaged_days, stretch.contracted_days) == (engaged, engaged)
}

test "a stretch has the evidence of its first day, and none of the day before" {
  (before, first) = (date("2026-03-30"), date("2026-03-31"))
  billed = [invoice("2026-01-01", "2026-03-30", 1), invoice("2026-01-01", "2026-03-31", 2)]
  freelancer = Freelancer {
    ..with_a_break(),
    invoices: billed,
    other_income: billed,
    work_logs: [WorkLog { date: before }, WorkLog { date: first }],
    answers: [Answers { by: "Lead", about: before }, Answers { by: "An", about: first }],
  }

  stretch = last_days_of(freelancer, 31)
  expect (stretch.engaged_days, stretch.contracted_days) == (31, 30)
  expect stretch.invoices == billed[1..] and stretch.other_income == billed[1..]
  expect stretch.work_logs == freelancer.work_logs[1..]
  expect stretch.answers == freelancer.answers[1..]
}
