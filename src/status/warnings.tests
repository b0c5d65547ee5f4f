import ./drawn { Day, DrawnFreelancer, DrawnRules, OneToEight }
import ./model
import ./records { Freelancer, Records, Terms, WorkLog }
import ./samples {
  assessment_of, assessments_of, contract, date, demo_rules, invoice, same_answers, signed_ahead,
  verdict_of,
}
import ./status { Assessment }

fn ahead(freelancer: Freelancer, rules: Rules = demo_rules()) -> Warning? {
  assessment_of(freelancer, rules).ahead
}

fn warning(day: Text, band: Band) -> Warning { Warning { continuity_on: date(day), band } }

fn under(take contracts: List<Contract>) -> Freelancer {
  Freelancer { ..signed_ahead(), contracts }
}

fn open_ended(from: Text) -> Contract { Contract { id: "Open", from: date(from) } }

// It has 361 days, so continuity is four days away.
fn this_year() -> Contract { contract("A", "2026-01-05", "2026-12-31") }

test "a signed renewal brings a warning, and changes nothing else" {
  var freelancer = signed_ahead()
  freelancer.contracts[1].terms = each(Terms {}, Terms { fixed_hours: true, supervision: true })
  today = assessment_of(under([this_year()]))
  expect (today.verdict.band, today.verdict.practice.engaged_days) == (:contractor, 361)
  expect today.contracts == ["A"] and today.ahead is none
  expect assessments_of(freelancer)
    == [Assessment { ..today, ahead: warning("2027-01-04", :borderline) }]
}

test "the renewal has to last until the day" {
  expect ahead(under([this_year(), contract("B", "2027-01-01", "2027-01-04")]))
    == warning("2027-01-04", :borderline)
  expect ahead(under([this_year(), contract("B", "2027-01-01", "2027-01-03")])) is none
}

test "the free days before a renewal don't count" {
  expect ahead(under([
    contract("A", "2026-01-05", "2026-12-20"),
    contract("B", "2027-01-04", "2027-12-31"),
  ])) == warning("2027-01-18", :borderline)
}

test "several renewals add up, in whichever order they're listed" {
  signed = [
    contract("A", "2026-07-01", "2026-12-31"),
    contract("B", "2027-01-01", "2027-03-31"),
    contract("C", "2027-04-01", "2027-12-31"),
  ]

  order = each([0, 1, 2], [0, 2, 1], [1, 0, 2], [1, 2, 0], [2, 0, 1], [2, 1, 0])
  expect ahead(under(order.map(at => signed[at]))) == warning("2027-06-30", :borderline)
}

test "a contract with no end runs on, and the warning may keep today's band" {
  today = assessment_of(Freelancer { id: "F1", name: "An", contracts: [open_ended("2026-10-01")] })
  expect (today.verdict.band, today.verdict.band_without_unknowns) == (:employee, :contractor)
  expect today.ahead == warning("2027-09-30", :employee)
}

test "there's no warning once continuity holds" {
  var freelancer = signed_ahead()
  freelancer.contracts[0].from = date("2026-01-01")
  expect verdict_of(freelancer).band == :borderline
  expect ahead(freelancer) is none
}

test "an invoice's later days neither count nor shorten a break" {
  var freelancer = under([this_year()])
  freelancer.invoices.push(invoice("2026-12-15", "2027-01-15", 10_000_000))
  expect ahead(freelancer) is none

  freelancer.contracts.push(open_ended("2027-01-31"))
  expect ahead(freelancer) is none
}

test "the band comes from the factors as the stretch leaves them" {
  freelancer = Freelancer { ..signed_ahead(), answers: [same_answers("2026-03-01", false)] }
  verdict = verdict_of(freelancer, samples.recent_rules())
  expect (verdict.band, verdict.band_without_unknowns) == (:employee, :contractor)
  expect ahead(freelancer, samples.recent_rules()) == warning("2027-01-04", :employee)
}

test "a day that two contracts share counts once" {
  expect ahead(under([
    contract("A", "2026-01-05", "2027-01-02"),
    contract("B", "2027-01-01", "2027-01-03"),
    contract("C", "2027-01-01", "2027-01-01"),
  ])) is none

  expect ahead(under([contract("A", "2026-01-05", "2027-01-02"), open_ended("2027-01-01")]))
    == warning("2027-01-04", :borderline)
}

test "a contract after a break of the gap is another engagement, however long it is" {
  expect ahead(under([this_year(), open_ended("2027-01-30")])) == warning("2027-02-02", :borderline)
  expect ahead(under([this_year(), open_ended("2027-01-31")])) is none

  short = contract("B", "2027-01-01", "2027-01-01")
  expect ahead(under([this_year(), short, open_ended("2027-01-31")]))
    == warning("2027-02-02", :borderline)
  expect ahead(under([this_year(), short, open_ended("2027-02-01")])) is none
}

test "a break that's under way is measured from the last day of any work" {
  var freelancer = under([contract("A", "2026-01-05", "2026-12-01"), open_ended("2027-01-01")])
  expect ahead(freelancer) is none

  freelancer.work_logs.push(WorkLog { date: date("2026-12-02") })
  expect ahead(freelancer) == warning("2027-02-02", :borderline)
}

test "with a gap of 0, a running contract goes on, but the next is another engagement" {
  strict = samples.rules_with_gap(0)
  expect ahead(under([open_ended("2026-01-05")]), strict) == warning("2027-01-04", :borderline)
  expect ahead(signed_ahead(), strict) is none
}

test "only the latest engagement gets a warning" {
  found =
    assessments_of(under([open_ended("2026-10-01"), contract("A", "2025-01-05", "2025-12-31")]))
  expect found.map(one => one.ahead) == [none, warning("2027-09-30", :borderline)]
}

test "the day has to come by 9999-12-31" {
  endless = under([open_ended("2026-01-05")])
  var rules = demo_rules()
  rules.continuity.min_days = date("9999-12-31").day_number() - date("2026-01-04").day_number()
  expect ahead(endless, rules) == warning("9999-12-31", :borderline)

  rules.continuity.min_days = each(rules.continuity.min_days + 1, Int.max_value())
  expect ahead(endless, rules) is none
}

// These two draw an earlier `as_of` than the other tests do, so that most contracts are yet to end.
test "warnings match the model" (
  person: DrawnFreelancer,
  last_day: Day,
  supplied: DrawnRules,
  more_days: OneToEight,
) {
  given = drawn.records_of([person], last_day)
  var rules = supplied.rules()
  rules.continuity.min_days += more_days
  expected = model.assessments(given.freelancers[0], drawn.day(0).through(given.as_of), rules)
  expect status.assess(given, rules).map(one => one.ahead) == expected.map(one => one.ahead)
}

test "a warning gives the first day on which a later report would show continuity" (
  person: DrawnFreelancer,
  last_day: Day,
  supplied: DrawnRules,
) {
  var given = drawn.records_of([person], last_day)
  for edit one in given.freelancers[0].invoices { one.to = min(one.to, given.as_of) }

  rules = supplied.rules()
  today = status.assess(given, rules)
  latest = today.last() else return
  first = given.as_of.through(drawn.day(35)).first_where(as_of => {
    later = status.assess(Records { ..given, as_of }, rules)[today.size - 1]
    later.verdict.findings[Int(Factor.continuity)].points_to == :employment
  })

  expect latest.ahead?.continuity_on == if first == given.as_of { none } else { first }
}
