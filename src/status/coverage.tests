import ./findings { Leaning }
import ./hours { Hours }
import ./income { Income }
import ./records { Invoice, Terms }
import ./rules { Rules }
import ./samples {
  date, erratic, invoice, leaning_and_contradicted, partly_timed, verdict_of, with_other_clients,
  work_log,
}
import ./verdicts { Verdict }

fn hours_coverage(verdict: Verdict) -> (Leaning, Coverage?) {
  (leaning_and_contradicted(verdict, :fixed_hours).0, verdict.practice.thin_hours)
}

const five_of_eleven = Coverage { covered_days: 5, out_of: 11 }

test "erratic days show free hours only if half of the logged dates have times" {
  half = verdict_of(partly_timed(erratic, "2026-03-11"))
  expect hours_coverage(half) == (:independence, none)
  expect half.practice.hours == Hours { logged_days: 5, regular_days: 1 }
  expect half.band == :borderline

  less = verdict_of(partly_timed(erratic, "2026-03-12"))
  expect hours_coverage(less) == (:unknown, five_of_eleven)
  expect (less.band, less.band_without_unknowns) == (:employee, :contractor)
}

test "a date counts once however many logs it has, and equal times count as none" {
  var freelancer = partly_timed(erratic, "2026-03-11")
  freelancer.work_logs.append(copy freelancer.work_logs)
  freelancer.work_logs.push(WorkLog { date: date("2026-03-02") })
  freelancer.work_logs.push(work_log("2026-03-12", "09:00:00", "09:00:30"))
  expect hours_coverage(verdict_of(freelancer)) == (:unknown, five_of_eleven)
}

test "thin evidence of fixed hours stands" {
  verdict = verdict_of(partly_timed(["09:00"; 5], "2026-03-12"))
  expect hours_coverage(verdict) == (:employment, none)
  expect verdict.practice.hours == Hours { logged_days: 5, regular_days: 5 }
}

test "thin evidence contradicts no term" {
  verdict = verdict_of(partly_timed(erratic, "2026-03-12", Terms { fixed_hours: true }))
  expect hours_coverage(verdict) == (:employment, five_of_eleven)
  expect verdict.contradictions.is_empty()
}

test "the lawyer sets how much the evidence has to cover" {
  (percent, expected) = each(("45", Leaning.independence), ("46", Leaning.unknown))
  supplied = Rules.from_json(samples.rules_with_coverage(percent))
  expect hours_coverage(verdict_of(partly_timed(erratic, "2026-03-12"), supplied)).0 == expected
}

fn income_coverage(verdict: Verdict) -> (Leaning, Coverage?) {
  (leaning_and_contradicted(verdict, :financial_dependence).0, verdict.practice.thin_income)
}

fn billing(take invoices: List<Invoice>) -> Verdict { verdict_of(with_other_clients(invoices)) }

fn of_the_year(covered_days: Int) -> Coverage { Coverage { covered_days, out_of: 365 } }

test "invoices show independence only if they cover half of the days" {
  half = billing([invoice("2026-01-01", "2026-07-02", 100_000_000)])
  expect income_coverage(half) == (:independence, none)
  expect half.practice.income == Income { from_company: 100_000_000, from_others: 366_000_000 }

  less = billing([invoice("2026-01-01", "2026-07-01", 100_000_000)])
  expect income_coverage(less) == (:unknown, of_the_year(182))
}

test "one day, an invoice of 0 dong or the same months twice don't clear a year" {
  one_day = invoice("2026-01-01", "2026-01-01", 1_000_000)
  unpaid = invoice("2026-01-01", "2026-12-31", 0)
  spring = invoice("2026-01-01", "2026-04-30", 10_000_000)
  expect income_coverage(billing([one_day])) == (:unknown, of_the_year(1))
  expect income_coverage(billing([unpaid])) == (:unknown, of_the_year(0))
  expect income_coverage(billing([spring, spring])) == (:unknown, of_the_year(120))
}

test "thin evidence of dependence stands" {
  verdict = billing([invoice("2026-01-01", "2026-01-01", 6_000_000)])
  expect income_coverage(verdict) == (:employment, none)
  expect verdict.practice.income == Income { from_company: 6_000_000, from_others: 2_000_000 }
}
