import time { Date }
import ./model
import ./records { Dong, Freelancer }
import ./samples { for_2026, invoice, leaning_and_contradicted, verdict_of }

const three_quarters = DependenceRule { min_percent: 75 }

fn year(dong: Dong) -> Invoice { invoice("2026-01-01", "2026-12-31", dong) }
fn january(dong: Dong) -> Invoice { invoice("2026-01-01", "2026-01-31", dong) }

expect Income { from_company: 750, from_others: 250 }.is_dependent(three_quarters)
expect not Income { from_company: 750, from_others: 251 }.is_dependent(three_quarters)

test "a year of other income is compared only with the month that was invoiced" {
  expect measure([january(900)], [year(3650)], year(0).span())
    == Income { from_company: 900, from_others: 310 }
}

test "two invoices for one month don't count that month's other income twice" {
  expect measure([january(400), january(500)], [year(3650)], year(0).span())
    == Income { from_company: 900, from_others: 310 }
}

test "the part of an invoice that's still to be worked is left out" {
  expect measure([year(7300)], [year(3650)], january(0).span())
    == Income { from_company: 620, from_others: 310 }
}

test "rounding doesn't take a share that's exactly at the mark below it" {
  so_far = invoice("2026-01-01", "2026-01-15", 0).span()
  income = measure([january(70_000_000)], [january(30_000_000)], so_far)
  expect income?.is_dependent(DependenceRule { min_percent: 70 }) == true
}

test "declaring no other income isn't the same as declaring nothing" {
  period = year(0).span()
  expect measure([january(900)], [year(0)], period) == Income { from_company: 900, from_others: 0 }
  expect measure([january(900)], [], period) is none
  expect measure([january(900)], [invoice("2026-02-01", "2026-02-28", 5)], period) is none
}

test "an invoice of 0 dong brings in the other income on its days" {
  var freelancer = Freelancer {
    ..for_2026(),
    invoices: [invoice("2026-01-01", "2026-08-31", 300_000_000)],
    other_income: [
      invoice("2026-01-01", "2026-08-31", 0),
      invoice("2026-09-01", "2026-12-31", 200_000_000),
    ],
  }

  before = verdict_of(freelancer)
  expect before.practice.income == Income { from_company: 300_000_000, from_others: 0 }
  expect leaning_and_contradicted(before, :financial_dependence) == (:employment, [])

  freelancer.invoices.push(invoice("2026-09-01", "2026-12-31", 0))
  after = verdict_of(freelancer)
  expect after.practice.income == Income { from_company: 300_000_000, from_others: 200_000_000 }
  expect leaning_and_contradicted(after, :financial_dependence) == (:independence, [])
}

test "with no invoices, or no income at all, there's no share" {
  expect measure([], [year(3650)], year(0).span()) is none
  expect measure([january(0)], [year(0)], year(0).span()) is none
}

test "the largest amounts don't overflow" {
  most = year(Int.max_value())
  income = measure([most, most, most], [most], most.span()) else panic("there's income")
  expect income.is_dependent(three_quarters)
}

type BilledDay = Int where 0 <= it <= 12

fn billed(days: (BilledDay, BilledDay), dong: Dong) -> Invoice {
  Invoice {
    from: Date.from_day_number(min(days.0, days.1)),
    to: Date.from_day_number(max(days.0, days.1)),
    dong,
  }
}

test "invoices and other income that overlap in any way match the model" (
  ours: List<((BilledDay, BilledDay), Dong)>,
  theirs: List<((BilledDay, BilledDay), Dong)>,
  days: (BilledDay, BilledDay),
) {
  invoices = ours.map(one => billed(one.0, one.1))
  other_income = theirs.map(one => billed(one.0, one.1))
  period = billed(days, 0)
  expect measure(invoices, other_income, period.span())
    == model.income_on(period.from.through(period.to), invoices, other_income)
}

// The answer is in 360,360ths of a dong, which any invoice of up to 13 days divides exactly.
fn exactly_earned(invoices: [Invoice], days: [Date]) -> Int {
  invoices.sum(one => {
    own = one.from.through(one.to)
    one.dong * (360_360 / own.size) * own.count(day => days.has(day))
  })
}

test "the company's share is never less than it would be in exact fractions" (
  ours: List<((BilledDay, BilledDay), u8)>,
  theirs: List<((BilledDay, BilledDay), u8)>,
  days: (BilledDay, BilledDay),
) {
  invoices = ours.map(one => billed(one.0, one.1))
  other_income = theirs.map(one => billed(one.0, one.1))
  period = billed(days, 0)
  income = measure(invoices, other_income, period.span()) else return

  invoiced = period.from.through(period.to)
    .filter(day => invoices.any(one => one.from <= day and day <= one.to))
  expect income.from_company * exactly_earned(other_income, invoiced)
    >= income.from_others * exactly_earned(invoices, invoiced)
}
