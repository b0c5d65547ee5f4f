import ./coverage { Coverage }
import ./hours { Hours }
import ./income { Income }
import ./records { Dong, Freelancer }
import ./samples { contract, date, drifted, for_2026, invoice, recent_rules }
import ./verdicts { Verdict }

fn verdict_on(freelancer: Freelancer, rules: Rules = recent_rules()) -> Verdict {
  verdicts.judge(engagements.find(freelancer, date("2026-12-31"), 30)[0], rules)
}

fn stretch_of(freelancer: Freelancer) -> Stretch {
  verdict_on(freelancer).stretch else panic("the engagement has a stretch")
}

test "a stretch ends on its engagement's own last day, and needs a longer engagement" {
  half_year = Freelancer { ..for_2026(), contracts: [contract("A", "2026-07-01", "2026-12-31")] }
  expect verdict_on(half_year).stretch is none
  expect verdict_on(half_year) == verdict_on(half_year, samples.demo_rules())

  ended =
    stretch_of(Freelancer { ..for_2026(), contracts: [contract("A", "2025-01-01", "2025-12-31")] })
  expect (ended.from, ended.to) == (date("2025-07-01"), date("2025-12-31"))
}

test "the whole and the stretch each get a band from their own evidence" {
  stretch = stretch_of(drifted())
  expect (stretch.from, stretch.to) == (date("2026-07-01"), date("2026-12-31"))
  expect (stretch.whole_band, stretch.stretch_band) == (:contractor, :borderline)
  expect stretch.practice.hours == Hours { logged_days: 5, regular_days: 5 }
  expect stretch.practice.shows(:continuity, recent_rules()) == true
}

fn earning_later(other_dong: Dong) -> Freelancer {
  Freelancer {
    ..for_2026(),
    invoices: [invoice("2026-01-01", "2026-12-31", 1_095_000_000)],
    other_income: [
      invoice("2026-01-01", "2026-06-30", 900_000_000),
      invoice("2026-07-01", "2026-12-31", other_dong),
    ],
  }
}

test "an invoice that crosses the stretch's edge is spread over its days" {
  expect stretch_of(earning_later(184_000_000)).practice.income
    == Income { from_company: 552_000_000, from_others: 184_000_000 }
}

fn invoiced_until(last_day: Text) -> Freelancer {
  Freelancer {
    ..for_2026(),
    invoices: [invoice("2026-01-01", last_day, 100_000_000)],
    other_income: [invoice("2026-01-01", "2026-12-31", 730_000_000)],
  }
}

test "a stretch's coverage is out of its own days" {
  expect stretch_of(invoiced_until("2026-09-30")).practice.thin_income is none
  expect stretch_of(invoiced_until("2026-09-29")).practice.thin_income
    == Coverage { covered_days: 91, out_of: 184 }
}
