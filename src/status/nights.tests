// Work around midnight, from the logs to the band.
import time { Date }
import ./drawn { HalfHour, MorningWeek, OneToEight, OneToFour, worked }
import ./factors { Factor }
import ./findings { Basis }
import ./hours { Hours }
import ./records { Answers, Freelancer, Records, Terms, WorkLog }
import ./rules { Percent, Rules }
import ./samples {
  contract, date, demo_rules, invoice, leaning_and_contradicted, recent_rules, work_log, verdict_of,
}
import ./status
import ./verdicts { Verdict }

// Contract A denies fixed hours, and the answers leave the band to depend on them.
fn under_contract(from: Text, to: Text, take work_logs: List<WorkLog>) -> Freelancer {
  given = Answers {
    by: "Lead",
    about: date(to),
    supervision: true,
    company_equipment: false,
    personal_service: true,
  }

  Freelancer {
    id: "F1",
    name: "An",
    contracts: [contract("A", from, to, Terms { fixed_hours: false })],
    work_logs,
    answers: [given],
  }
}

fn in_december(take logs: List<WorkLog>) -> Verdict {
  verdict_of(under_contract("2026-12-06", "2026-12-13", logs))
}

fn december(day: Int, start: Text, end: Text) -> WorkLog {
  work_log("2026-12-{day.zero_pad(2)}", start, end)
}

const weekdays = [7, 8, 9, 10, 11]

fn office_week() -> List<WorkLog> { weekdays.map(day => december(day, "08:00", "17:00")) }

test "overnight overtime isn't freedom, in one row or in two" {
  whole = [7, 9].map(day => december(day, "22:00", "05:00"))
  cut = [7, 9].flat_map(day => [
    december(day, "22:00", "00:00"),
    december(day + 1, "00:00", "05:00"),
  ])
  verdict = in_december(office_week() + each(whole, cut))
  expect verdict.practice.hours == Hours { logged_days: 5, regular_days: 5 }
  expect leaning_and_contradicted(verdict, :fixed_hours) == (:employment, ["A"])
  expect verdict.band == :employee
}

test "free evenings aren't fixed hours, in one row or in two" {
  evenings = [(7, "15:00"), (8, "22:00"), (9, "17:00"), (10, "20:30"), (11, "19:00")]
  whole = evenings.map(((day, start)) => december(day, start, "01:00"))
  cut = evenings.flat_map(((day, start)) => [
    december(day, start, "00:00"),
    december(day + 1, "00:00", "01:00"),
  ])

  verdict = in_december(each(whole, cut))
  expect verdict.practice.hours == Hours { logged_days: 5, regular_days: 1 }
  expect leaning_and_contradicted(verdict, :fixed_hours) == (:independence, [])
  expect verdict.contradictions.is_empty()
  expect (verdict.band, verdict.band_without_unknowns) == (:borderline, :contractor)
}

test "an hour after midnight isn't freedom, even after a Sunday evening's work" {
  var logs = office_week() + [december(6, "21:00", "22:00"), december(8, "00:30", "01:30")]
  logs[0] = december(7, "08:00", each("17:00", "17:01"))
  verdict = in_december(logs)
  expect verdict.practice.hours == Hours { logged_days: 6, regular_days: 5 }
  expect leaning_and_contradicted(verdict, :fixed_hours) == (:employment, ["A"])
  expect verdict.band == :employee
}

test "an early worker's evenings aren't freedom" {
  mornings = weekdays.map(day => december(day, "03:00", "07:00"))
  verdict = in_december(mornings + [december(7, "19:30", "20:30"), december(9, "21:00", "22:00")])
  expect verdict.practice.hours == Hours { logged_days: 5, regular_days: 5 }
  expect leaning_and_contradicted(verdict, :fixed_hours) == (:employment, ["A"])
}

test "free mornings aren't fixed hours, however regular the afternoons are" {
  mornings = [(7, "06:00"), (8, "07:15"), (9, "08:30"), (10, "09:45"), (11, "11:00")]
  verdict = in_december(mornings.flat_map(((day, start)) => [
    december(day, start, "12:00"),
    december(day, "13:30", "17:00"),
  ]))

  expect verdict.practice.hours == Hours { logged_days: 5, regular_days: 1 }
  expect leaning_and_contradicted(verdict, :fixed_hours) == (:independence, [])
}

// They kept free hours in June, and the stretch begins on 1 July.
fn after_free_june(later_logs: [WorkLog]) -> Verdict {
  june =
    List.filled_by(5, at => work_log("2026-06-{22 + at}", "{10 + 2 * at}:00", "{11 + 2 * at}:00"))
  freelancer = Freelancer {
    ..under_contract("2026-01-01", "2026-12-31", june + later_logs),
    invoices: [invoice("2026-01-01", "2026-12-31", 100_000_000)],
    other_income: [invoice("2026-01-01", "2026-12-31", 300_000_000)],
  }

  verdict_of(freelancer, recent_rules())
}

fn basis(verdict: Verdict) -> Basis? { verdict.findings[Int(Factor.fixed_hours)].comparison?.basis }

test "overtime on the night before the stretch doesn't hide a drift" {
  office = ["06-30", "07-01", "07-02", "07-03", "07-06"].map(
    day => work_log("2026-{day}", "08:00", "17:00")
  )
  overtime = work_log(each("2026-07-01", "2026-07-02"), "00:30", "01:30")
  verdict = after_free_june(office + [work_log("2026-07-07", "13:00", "17:00"), overtime])
  expect verdict.stretch?.practice.hours == Hours { logged_days: 5, regular_days: 4 }
  expect leaning_and_contradicted(verdict, :fixed_hours) == (:employment, ["A"])
  expect basis(verdict) == :recent_practice
  expect verdict.band == :employee and verdict.has_drifted()
}

test "the evening before the stretch doesn't make four working days pass for five" {
  whole = [work_log("2026-06-30", "20:00", "01:00")]
  cut = [work_log("2026-06-30", "20:00", "00:00"), work_log("2026-07-01", "00:00", "01:00")]
  july =
    List.filled_by(4, at => work_log("2026-07-0{2 + at}", "{10 + 2 * at}:00", "{11 + 2 * at}:00"))
  verdict = after_free_june(july + each(whole, cut))
  expect verdict.stretch?.practice.hours == Hours { logged_days: 4, regular_days: 1 }
  expect leaning_and_contradicted(verdict, :fixed_hours) == (:unknown, [])
  expect basis(verdict) == :stale_evidence
  expect (verdict.band, verdict.band_without_unknowns) == (:employee, :borderline)
  expect verdict.has_drifted()
}

// The engagement runs from day 0 to day 8. Returns the hours of its days from `first_day` on.
fn stretch_hours(
  take logs: List<WorkLog>,
  first_day: OneToEight,
  min_logged_days: OneToFour,
  min_percent: Percent,
) -> Hours? {
  var supplied = Rules { ..demo_rules(), recent_days: 9 - first_day }
  supplied.fixed_hours.min_logged_days = min_logged_days
  supplied.fixed_hours.min_percent = min_percent
  freelancer = under_contract("{Date.from_day_number(0)}", "{Date.from_day_number(8)}", logs)
  verdict_of(freelancer, supplied).stretch?.practice.hours
}

test "a stretch has just the working days that began in it, whatever their overtime" (
  week: MorningWeek,
  first_day: OneToEight,
  min_logged_days: OneToFour,
  min_percent: Percent,
) {
  days = week.days[first_day - 1..].count(day => day is not none)
  expect stretch_hours(week.logs(), first_day, min_logged_days, min_percent)
    == Hours { logged_days: days, regular_days: days }
}

test "a new row at midnight changes nothing in a stretch's hours" (
  shifts: List<(OneToFour, HalfHour, HalfHour)>,
  first_day: OneToFour,
  min_logged_days: OneToFour,
  min_percent: Percent,
) {
  var whole = List<WorkLog>(), rows = List<WorkLog>()
  for (day, start, length) in shifts {
    (from, to) = (1440 * day + 30 * start, 1440 * day + 30 * (start + length))
    cut = min(to, 1440 * (day + 1))
    whole.push(worked(from, to))
    rows.extend([worked(from, cut), worked(cut, to)])
  }

  expect stretch_hours(rows, first_day, min_logged_days, min_percent)
    == stretch_hours(whole, first_day, min_logged_days, min_percent)
}
