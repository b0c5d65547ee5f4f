import ./records { Freelancer, Terms }
import ./samples {
  contract, date, demo_rules, denying_supervision, leaning_and_contradicted, verdict_of,
}
import ./verdicts { ContradictedTerm }

fn signed(id: Text, supervision: Bool?) -> Contract {
  contract(id, "2026-01-01", "2026-12-31", Terms { supervision })
}

fn outcome(practice: Bool?, paper: Bool?) -> (Leaning, Int) {
  contracts = [signed("A", paper)]
  (
    leaning(:supervision, practice, contracts),
    contradicted_ids(:supervision, practice, contracts).size,
  )
}

test "practice outranks paper in both directions" {
  expect outcome(practice: true, paper: false) == (:employment, 1)
  expect outcome(practice: false, paper: true) == (:independence, 1)
}

test "a term that agrees, or is missing, isn't contradicted" {
  expect outcome(practice: true, paper: true) == (:employment, 0)
  expect outcome(practice: true, paper: none) == (:employment, 0)
  expect outcome(practice: false, paper: false) == (:independence, 0)
  expect outcome(practice: false, paper: none) == (:independence, 0)
}

test "paper alone can show employment, but never independence" {
  expect outcome(practice: none, paper: true) == (:employment, 0)
  expect outcome(practice: none, paper: false) == (:unknown, 0)
  expect outcome(practice: none, paper: none) == (:unknown, 0)
}

test "renewals can have different terms" {
  contracts = [signed("A", true), signed("B", false), signed("C", none)]
  expect contradicted_ids(:supervision, true, contracts) == ["B"]
  expect leaning(:supervision, none, contracts) == :employment
}

test "each term speaks of its own factor" {
  terms = [
    Terms { fixed_hours: true },
    Terms { financial_dependence: true },
    Terms { supervision: true },
    Terms { company_equipment: true },
    Terms { personal_service: true },
  ]

  for at, term in terms {
    expect Factor.all.filter(factor => term.say(factor) == true) == [Factor.all[at + 1]]
  }
}

fn practice_with(take answers: List<Answers>, as_of: Text = "2026-12-31") -> Practice {
  freelancer = Freelancer { id: "F1", name: "An", contracts: [signed("A", none)], answers }
  Practice.of(engagements.find(freelancer, date(as_of), 30)[0], demo_rules())
}

test "one yes outweighs any number of noes, and a blank is neither" {
  about = date("2026-06-01")
  practice = practice_with([
    Answers { by: "Lead", about, supervision: false, company_equipment: false },
    Answers { by: "An", about, supervision: true },
    Answers { by: "HR", about, supervision: false },
  ])

  expect practice.supervision == Replies { yes: ["An"], no: ["Lead", "HR"] }
  expect practice.shows(:supervision, demo_rules()) == true
  expect practice.shows(:company_equipment, demo_rules()) == false
  expect practice.shows(:personal_service, demo_rules()) is none
}

test "an old no doesn't cancel a later admission" {
  verdict = verdict_of(denying_supervision(each("2024-06-01", "2025-12-31")))
  expect leaning_and_contradicted(verdict, :supervision) == (:employment, [])
  expect verdict.practice.supervision
    == Replies { yes: [], no: ["Lead"], before_contract: date("2026-01-01") }
  expect verdict.contradictions.is_empty()
  expect (verdict.tests[1].band, verdict.tests[1].score) == (:employee, 12)
}

test "a no about the first admission's start, or a later day, counts for the whole engagement" {
  on_the_day = verdict_of(denying_supervision("2026-01-01"))
  expect leaning_and_contradicted(on_the_day, :supervision) == (:independence, ["B"])
  expect on_the_day.contradictions
    == [:term(ContradictedTerm { factor: :supervision, contracts: ["B"], in_practice: false })]

  both_admit = verdict_of(denying_supervision("2024-06-01", Terms { supervision: true }))
  expect leaning_and_contradicted(both_admit, :supervision) == (:independence, ["A", "B"])
  expect both_admit.contradictions
    == [:term(ContradictedTerm { factor: :supervision, contracts: ["A", "B"], in_practice: false })]

  for verdict in [on_the_day, both_admit] {
    expect verdict.practice.supervision == Replies { yes: [], no: ["Lead"] }
  }
}

test "each question goes by its own first admission, in whatever order the contracts are listed" {
  var freelancer = Freelancer {
    id: "F1",
    name: "An",
    contracts: [
      contract("C", "2026-09-01", "2026-12-31", Terms {
        supervision: true,
        personal_service: true,
      }),
      contract("A", "2026-01-01", "2026-04-30", Terms { personal_service: false }),
      contract("B", "2026-05-01", "2026-08-31", Terms { supervision: true }),
      contract("D", "2027-01-01", "2027-12-31", Terms { company_equipment: true }),
    ],
  }

  for about in ["2026-02-01", "2026-06-01"] {
    freelancer.answers.push(Answers {
      by: about,
      about: date(about),
      supervision: false,
      company_equipment: false,
      personal_service: false,
    })
  }

  practice = Practice.of(engagements.find(freelancer, date("2026-12-31"), 30)[0], demo_rules())
  expect practice.shows(:supervision, demo_rules()) == false
  expect practice.shows(:company_equipment, demo_rules()) == false  // D has yet to start.
  expect practice.shows(:personal_service, demo_rules()) is none
  expect practice.personal_service
    == Replies { yes: [], no: ["2026-02-01", "2026-06-01"], before_contract: date("2026-09-01") }
}

test "continuity begins on the day that the minimum is reached" {
  expect practice_with([], "2026-12-30").shows(:continuity, demo_rules()) == false
  expect practice_with([], "2026-12-31").shows(:continuity, demo_rules()) == true
}
