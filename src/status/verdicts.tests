import time { Date, TimeOfDay }
import ./records { Answers, Freelancer, Terms, WorkLog }
import ./samples { contract, date, invoice, verdict_of }

// Makes up records that show each factor to be true or false, or don't show it. Both lists are in
// the order hours, dependence, supervision, equipment, personal service.
fn freelancer_with(is_long: Bool, facts: [Bool?; 5], paper: [Bool?; 5]) -> Freelancer {
  terms = Terms {
    fixed_hours: paper[0],
    financial_dependence: paper[1],
    supervision: paper[2],
    company_equipment: paper[3],
    personal_service: paper[4],
  }

  last_day: Text = if is_long { "2026-12-31" } else { "2026-01-31" }
  var freelancer = Freelancer {
    id: "F1",
    name: "An",
    contracts: [contract("A", "2026-01-01", last_day, terms)],
    invoices: [invoice("2026-01-01", last_day, 75)],
    answers: [
      Answers {
        by: "Lead",
        about: date("2026-01-31"),
        supervision: facts[2],
        company_equipment: facts[3],
        personal_service: facts[4],
      },
    ],
  }

  if facts[0] is some(is_fixed) {
    freelancer.work_logs = List.filled_by(5, day => WorkLog {
      date: Date { year: 2026, month: 1, day: day + 5 },
      start: TimeOfDay.of(if is_fixed { 9 } else { 7 + 2 * day }, 0, 0),
      end: TimeOfDay.of(18, 0, 0),
    })
  }

  if facts[1] is some(is_dependent) {
    freelancer.other_income = [
      invoice("2026-01-01", "2026-01-31", if is_dependent { 25 } else { 26 }),
    ]
  }

  freelancer
}

// The demo's rules, written out by hand.
fn model_band(is_long: Bool, holds: [Bool]) -> Band {
  var points = 2 * Int(is_long)
  for at, weight in [2, 3, 3, 1, 1] { points += weight * Int(holds[at]) }
  if points >= 9 or (holds[0] and holds[2] and holds[4]) { return :employee }
  if points >= 6 { :borderline } else { :contractor }
}

test "any mix of practice and paper matches a model" (
  is_long: Bool,
  facts: [Bool?; 5],
  paper: [Bool?; 5],
) {
  verdict = verdict_of(freelancer_with(is_long, facts, paper))
  expect verdict.band == model_band(is_long, facts.map(fact => fact else true))
  expect verdict.band_without_unknowns
    == model_band(is_long, List.filled_by(5, at => facts[at] else paper[at] else false))

  var expected = List<Contradiction>()
  for at, fact in facts {
    if fact is some(in_practice) and paper[at] is some(term) and term != in_practice {
      expected.push(:term(ContradictedTerm {
        factor: Factor.all[at + 1],
        contracts: ["A"],
        in_practice,
      }))
    }
  }

  expect verdict.contradictions == expected
}

test "a perfect contract and a blank questionnaire don't make a contractor" {
  verdict = verdict_of(freelancer_with(false, [none; 5], [false; 5]))
  expect (verdict.band, verdict.band_without_unknowns) == (:employee, :contractor)
  expect verdict.tests == [
    TestResult { name: "Control", band: :employee, score: 3, out_of: 3 },
    TestResult { name: "Overall picture", band: :employee, score: 10, out_of: 12 },
  ]
}

test "work after the contract's end contradicts its dates" {
  var freelancer = freelancer_with(false, [false; 5], [false; 5])
  freelancer.work_logs.push(WorkLog { date: date("2026-02-10") })
  expect verdict_of(freelancer).contradictions == [:no_contract(UncontractedWork { days: 1 })]
}
