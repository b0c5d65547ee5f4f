import ./coverage { Coverage }
import ./findings { Leaning }
import ./hours { Hours }
import ./income { Income }
import ./records { Answers, Dong, Freelancer, Terms }
import ./samples { contract, date, drifted, for_2026, invoice, recent_rules, verdict_of }
import ./verdicts { ContradictedTerm, Contradiction, Verdict }

fn stretch_of(freelancer: Freelancer) -> Stretch {
  verdict_of(freelancer, recent_rules()).stretch else panic("the engagement has a stretch")
}

test "a stretch ends on its engagement's own last day, and needs a longer engagement" {
  half_year = Freelancer { ..for_2026(), contracts: [contract("A", "2026-07-01", "2026-12-31")] }
  expect verdict_of(half_year, recent_rules()).stretch is none
  expect verdict_of(half_year, recent_rules()) == verdict_of(half_year)

  ended =
    stretch_of(Freelancer { ..for_2026(), contracts: [contract("A", "2025-01-01", "2025-12-31")] })
  expect (ended.from, ended.to) == (date("2025-07-01"), date("2025-12-31"))
}

test "the whole and the stretch each get a band from their own evidence" {
  stretch = stretch_of(drifted())
  expect (stretch.from, stretch.to) == (date("2026-07-01"), date("2026-12-31"))
  expect (stretch.whole_band, stretch.stretch_band) == (:contractor, :borderline)
  expect stretch.practice.hours == Hours { logged_days: 5, regular_days: 5 }
  expect stretch.practice.shows(:continuity, recent_rules()) == true
}

fn earning_later(other_dong: Dong) -> Freelancer {
  Freelancer {
    ..for_2026(),
    invoices: [invoice("2026-01-01", "2026-12-31", 1_095_000_000)],
    other_income: [
      invoice("2026-01-01", "2026-06-30", 900_000_000),
      invoice("2026-07-01", "2026-12-31", other_dong),
    ],
  }
}

test "an invoice that crosses the stretch's edge is spread over its days" {
  expect stretch_of(earning_later(184_000_000)).practice.income
    == Income { from_company: 552_000_000, from_others: 184_000_000 }
}

fn invoiced_until(last_day: Text) -> Freelancer {
  samples.with_other_clients([invoice("2026-01-01", last_day, 100_000_000)])
}

test "a stretch's coverage is out of its own days" {
  expect stretch_of(invoiced_until("2026-09-30")).practice.thin_income is none
  expect stretch_of(invoiced_until("2026-09-29")).practice.thin_income
    == Coverage { covered_days: 91, out_of: 184 }
}

// Returns the band, and the score in "Overall picture".
fn standing(verdict: Verdict) -> (Band, Int) { (verdict.band, verdict.tests[1].score) }

fn bands_alone(verdict: Verdict) -> (Band?, Band?) {
  (verdict.stretch?.whole_band, verdict.stretch?.stretch_band)
}

fn leaning_and_basis(verdict: Verdict, factor: Factor) -> (Leaning, Basis?) {
  finding = verdict.findings[Int(factor)]
  (finding.points_to, finding.comparison?.basis)
}

fn term_of(id: Text, factor: Factor, in_practice: Bool, is_recent: Bool) -> Contradiction {
  :term(ContradictedTerm { factor, contracts: [id], in_practice, is_recent })
}

test "recent practice that shows employment outweighs the early years" {
  verdict = verdict_of(drifted(), recent_rules())
  expect leaning_and_basis(verdict, :fixed_hours) == (:employment, :recent_practice)
  expect leaning_and_basis(verdict, :financial_dependence) == (:employment, :recent_practice)
  expect leaning_and_basis(verdict, :supervision) == (:independence, :whole)
  expect verdict.practice.hours == Hours { logged_days: 10, regular_days: 6 }
  expect verdict.contradictions == [term_of("B", :fixed_hours, in_practice: true, is_recent: true)]
  expect standing(verdict) == (:borderline, 7)
  expect verdict.changes.map(change => "{change.band.name}: {change.factors[0].name}")
    == ["contractor: continuity", "contractor: fixed_hours", "contractor: financial_dependence"]
  expect verdict.changes.all(change => change.factors.size == 1)
}

test "without recent days, the whole decides" {
  verdict = verdict_of(drifted())
  expect standing(verdict) == (:contractor, 2)
  expect verdict.contradictions.is_empty() and verdict.stretch is none
}

test "noes from before the stretch are stale" {
  verdict = verdict_of(drifted(noes_about: "2026-06-30"), recent_rules())
  question = each(Factor.supervision, Factor.company_equipment, Factor.personal_service)
  expect leaning_and_basis(verdict, question) == (:unknown, :stale_evidence)
  expect standing(verdict) == (:employee, 12)
  expect verdict.band_without_unknowns == :borderline
}

test "a stale no still contradicts an earlier contract, but not one of the stretch's" {
  var freelancer = drifted(noes_about: "2026-06-30")
  expected = [
    term_of("B", :fixed_hours, in_practice: true, is_recent: true),
    term_of("A", :supervision, in_practice: false, is_recent: false),
  ]

  freelancer.contracts[0].terms.supervision = true
  only_earlier = verdict_of(freelancer, recent_rules())
  expect leaning_and_basis(only_earlier, :supervision) == (:unknown, :stale_evidence)
  expect only_earlier.contradictions == expected

  freelancer.contracts[1].terms.supervision = true
  both = verdict_of(freelancer, recent_rules())
  expect leaning_and_basis(both, :supervision) == (:employment, :stale_evidence)
  expect both.contradictions == expected
  expect (both.band, both.band_without_unknowns) == (:employee, :employee)
}

test "the stretch sets aside a no from before its own first admission" {
  admitted = Terms { supervision: true }
  var freelancer = Freelancer {
    ..for_2026(),
    contracts: [
      contract("A", "2026-01-01", "2026-06-30", admitted),
      contract("B", "2026-07-01", "2026-09-30"),
      contract("C", "2026-10-01", "2026-12-31", admitted),
    ],
    answers: [Answers { by: "Lead", about: date("2026-09-30"), supervision: false }],
  }

  early = verdict_of(freelancer, recent_rules())
  expect leaning_and_basis(early, :supervision) == (:employment, :stale_evidence)
  expect early.findings[Int(Factor.supervision)].in_practice is none
  expect early.contradictions == [term_of("A", :supervision, in_practice: false, is_recent: false)]

  freelancer.answers[0].about = date("2026-10-01")
  expect samples.leaning_and_contradicted(verdict_of(freelancer, recent_rules()), :supervision)
    == (:independence, ["A", "C"])
}

test "a factor can be contradicted both ways, and the earlier contract comes first" {
  var freelancer = drifted()
  freelancer.contracts[0].terms.fixed_hours = true
  freelancer.contracts.reverse()
  verdict = verdict_of(freelancer, recent_rules())
  expect verdict.findings[Int(Factor.fixed_hours)].contradicted_contracts == ["A", "B"]
  expect verdict.contradictions == [
    term_of("A", :fixed_hours, in_practice: false, is_recent: false),
    term_of("B", :fixed_hours, in_practice: true, is_recent: true),
  ]
}

test "the band can be higher than the whole's and the stretch's" {
  var freelancer = drifted()
  freelancer.answers.push(Answers { by: "An", about: date("2026-03-01"), supervision: true })
  verdict = verdict_of(freelancer, recent_rules())
  expect bands_alone(verdict) == (:contractor, :borderline)
  expect standing(verdict) == (:employee, 10)
}

fn dependence_of(freelancer: Freelancer) -> (Leaning, Basis?) {
  leaning_and_basis(verdict_of(freelancer, recent_rules()), :financial_dependence)
}

test "dependence in the stretch begins exactly at the lawyer's share" {
  expect dependence_of(earning_later(184_000_000)) == (:employment, :recent_practice)
  expect dependence_of(earning_later(184_000_001)) == (:independence, :whole)
}

test "independence is stale if the invoices cover too little of the stretch" {
  expect dependence_of(invoiced_until("2026-09-30")) == (:independence, :whole)
  expect dependence_of(invoiced_until("2026-09-29")) == (:unknown, :stale_evidence)
}

test "a good recent stretch doesn't wipe out earlier employment" {
  verdict = verdict_of(samples.improved(), recent_rules())
  expect standing(verdict) == (:borderline, 7)
  expect bands_alone(verdict) == (:borderline, :contractor)
}
