// The tests of hours.stet that are about work around midnight, in the whole and then the stretch.
import time { Date }
import ./drawn { HalfHour, MorningWeek, OneToEight, OneToFour, OneToSix, worked }
import ./factors { Factor }
import ./findings { Basis }
import ./hours { Hours }
import ./records { Freelancer, WorkLog }
import ./rules { FixedHoursRule, Percent, Rules }
import ./samples {
  assessments_of, contract, december, demo_rules, hours_of, in_december, invoice,
  leaning_and_contradicted, office_week, recent_rules, rules_with_gap, under_contract, usual_rule,
  verdict_of, weekdays, work_log,
}
import ./verdicts { Verdict }

test "a night shift is regular whether it ends, starts or pauses around midnight" {
  ends = [work_log("2026-03-02", "16:00", "23:55"), work_log("2026-03-03", "16:00", "00:05")]
  starts = [work_log("2026-03-02", "00:05", "08:00"), work_log("2026-03-02", "23:55", "08:00")]
  pauses = [
    work_log("2026-03-02", "22:00", "02:00"),
    work_log("2026-03-03", "03:00", "06:00"),
    work_log("2026-03-03", "22:00", "02:00"),
    work_log("2026-03-04", "03:00", "06:00"),
  ]

  two_nights = Hours { logged_days: 2, regular_days: 2 }
  expect hours_of(ends, usual_rule) == two_nights
  expect hours_of(starts, usual_rule) == two_nights
  expect hours_of(pauses, usual_rule) == two_nights
}

test "too few regular nights show nothing, though they touch enough dates" {
  nights = [
    work_log("2026-03-02", "22:00", "02:00"),
    work_log("2026-03-03", "03:00", "06:00"),
    work_log("2026-03-03", "22:00", "02:00"),
    work_log("2026-03-04", "03:00", "06:00"),
  ]

  rule = FixedHoursRule { ..usual_rule, min_logged_days: 3 }
  expect hours_of(nights, rule) == Hours { logged_days: 2, regular_days: 2 }
  expect hours_of(nights, rule).are_fixed(rule) is none
}

test "too few nights show nothing, even if one of them ran late" {
  nights = [
    work_log("2026-03-02", "22:00", "02:00"),
    work_log("2026-03-03", "03:00", "06:00"),
    work_log("2026-03-05", "22:00", "02:00"),
    work_log("2026-03-06", "03:00", "08:00"),
  ]

  rule = FixedHoursRule { ..usual_rule, min_logged_days: 3 }
  expect hours_of(nights, rule).are_fixed(rule) is none
}

test "a working day may run past both noon and midnight" {
  logs = [
    work_log("2026-03-02", "11:00", "15:00"),
    work_log("2026-03-02", "16:00", "20:00"),
    work_log("2026-03-03", "00:30", "02:00"),
    work_log("2026-03-03", "11:00", "15:00"),
    work_log("2026-03-03", "16:00", "20:00"),
    work_log("2026-03-04", "00:30", "02:00"),
  ]

  expect hours_of(logs, usual_rule) == Hours { logged_days: 2, regular_days: 2 }
}

test "overtime is over by 05:00, and within 23 hours of the day's start" {
  (start, end, days) =
    each(("08:00", "05:00", 1), ("08:00", "05:01", 2), ("04:00", "03:00", 1), ("04:00", "03:01", 2))
  logs = [work_log("2026-03-02", start, "12:00"), work_log("2026-03-03", "02:00", end)]
  expect hours_of(logs, usual_rule).logged_days == days
}

test "a night that runs into the next day's work with no pause is one shift with it" {
  logs = [work_log("2026-03-02", "22:00", "08:00"), work_log("2026-03-03", "08:00", "21:00")]
  expect hours_of(logs, usual_rule).logged_days == 1
}

test "an early worker's next morning isn't overtime, even if it's over by 05:00" {
  mornings = ["2026-03-02", "2026-03-03", "2026-03-04"].map(day => work_log(day, "02:00", "04:00"))
  expect hours_of(mornings + [work_log("2026-03-03", "19:30", "20:30")], usual_rule)
    == Hours { logged_days: 3, regular_days: 3 }
}

test "overnight overtime isn't freedom, in one row or in two" {
  whole = [7, 9].map(day => december(day, "22:00", "05:00"))
  cut = [7, 9].flat_map(day => [
    december(day, "22:00", "00:00"),
    december(day + 1, "00:00", "05:00"),
  ])
  verdict = in_december(office_week() + each(whole, cut))
  expect verdict.practice.hours == Hours { logged_days: 5, regular_days: 5 }
  expect leaning_and_contradicted(verdict, :fixed_hours) == (:employment, ["A"])
  expect verdict.band == :employee
}

test "nights that run into the next day's usual hours hide its start" {
  one_night = in_december(office_week() + [december(7, "22:00", "08:00")])
  expect one_night.practice.hours == Hours { logged_days: 5, regular_days: 4 }
  expect leaning_and_contradicted(one_night, :fixed_hours) == (:employment, ["A"])

  two_nights = in_december(office_week() + [7, 9].map(day => december(day, "22:00", "08:00")))
  expect two_nights.practice.hours.logged_days == 3
  expect leaning_and_contradicted(two_nights, :fixed_hours) == (:unknown, [])
}

test "the night's work is a start in a new engagement, but overtime in a renewed one" {
  freelancer = Freelancer {
    id: "F1",
    name: "An",
    contracts: [
      contract("A", "2026-12-01", "2026-12-06"),
      contract("B", "2026-12-07", "2026-12-13"),
    ],
    work_logs: office_week() + [december(6, "08:00", "17:00"), december(7, "00:30", "01:30")],
  }

  apart = assessments_of(freelancer, rules_with_gap(0))
  expect apart.map(one => one.verdict.practice.hours)
    == [Hours { logged_days: 1, regular_days: 1 }, Hours { logged_days: 5, regular_days: 4 }]
  expect leaning_and_contradicted(apart[1].verdict, :fixed_hours) == (:employment, [])
  expect verdict_of(freelancer, rules_with_gap(1)).practice.hours
    == Hours { logged_days: 6, regular_days: 6 }
}

test "free evenings aren't fixed hours, in one row or in two" {
  evenings = [(7, "15:00"), (8, "22:00"), (9, "17:00"), (10, "20:30"), (11, "19:00")]
  whole = evenings.map(((day, start)) => december(day, start, "01:00"))
  cut = evenings.flat_map(((day, start)) => [
    december(day, start, "00:00"),
    december(day + 1, "00:00", "01:00"),
  ])

  verdict = in_december(each(whole, cut))
  expect verdict.practice.hours == Hours { logged_days: 5, regular_days: 1 }
  expect leaning_and_contradicted(verdict, :fixed_hours) == (:independence, [])
  expect verdict.contradictions.is_empty()
  expect (verdict.band, verdict.band_without_unknowns) == (:borderline, :contractor)
}

test "an hour after midnight isn't freedom, even after a Sunday evening's work" {
  var logs = office_week() + [december(6, "21:00", "22:00"), december(8, "00:30", "01:30")]
  logs[0] = december(7, "08:00", each("17:00", "17:01"))
  verdict = in_december(logs)
  expect verdict.practice.hours == Hours { logged_days: 6, regular_days: 5 }
  expect leaning_and_contradicted(verdict, :fixed_hours) == (:employment, ["A"])
  expect verdict.band == :employee
}

test "an early worker's evenings aren't freedom" {
  mornings = weekdays.map(day => december(day, "03:00", "07:00"))
  verdict = in_december(mornings + [december(7, "19:30", "20:30"), december(9, "21:00", "22:00")])
  expect verdict.practice.hours == Hours { logged_days: 5, regular_days: 5 }
  expect leaning_and_contradicted(verdict, :fixed_hours) == (:employment, ["A"])
}

test "overtime that's over by 05:00 adds no working day, and moves no start" (
  week: MorningWeek,
  min_logged_days: OneToSix,
  min_percent: Percent,
) {
  days = week.days.count(day => day is not none)
  rule = FixedHoursRule { min_logged_days, tolerance_minutes: 30, min_percent }
  expect hours_of(week.logs(), rule) == Hours { logged_days: days, regular_days: days }
}

test "an evening's work on the day before is at most one odd day, whatever overtime follows" (
  week: MorningWeek,
  evening: (OneToSix, OneToSix),
) {
  (from, to) = (60 * (17 + evening.0), 60 * (17 + evening.0 + evening.1))
  days = week.days.count(day => day is not none)
  rule = FixedHoursRule { ..usual_rule, min_percent: max(1, 100 * days / (days + 1)) }
  expect hours_of([worked(from, to)] + week.logs(), rule).are_fixed(rule) != false
}

test "work with no pause counts the same, however it's cut into rows" (
  shifts: List<(OneToSix, HalfHour, HalfHour, Bool, HalfHour?)>,
  min_logged_days: OneToSix,
  min_percent: Percent,
) {
  var whole = List<WorkLog>(), rows = List<WorkLog>()
  for (day, start, length, is_cut_at_midnight, other_cut) in shifts {
    from = 1440 * day + 30 * start
    to = from + 30 * length
    whole.push(worked(from, to))

    var cuts: List<Int> = [from, to]
    if is_cut_at_midnight { cuts.push(1440 * (day + 1)) }
    if other_cut is some(after) { cuts.push(from + 30 * after) }
    edges = cuts.filter(cut => cut <= to).sorted()
    for at in 1..edges.size { rows.push(worked(edges[at - 1], edges[at])) }
  }

  rule = FixedHoursRule { ..usual_rule, min_logged_days, min_percent }
  expect hours_of(rows, rule) == hours_of(whole, rule)
}

// They kept free hours in June, and the stretch begins on 1 July.
fn after_free_june(later_logs: [WorkLog]) -> Verdict {
  june =
    List.filled_by(5, at => work_log("2026-06-{22 + at}", "{10 + 2 * at}:00", "{11 + 2 * at}:00"))
  freelancer = Freelancer {
    ..under_contract("2026-01-01", "2026-12-31", june + later_logs),
    invoices: [invoice("2026-01-01", "2026-12-31", 100_000_000)],
    other_income: [invoice("2026-01-01", "2026-12-31", 300_000_000)],
  }

  verdict_of(freelancer, recent_rules())
}

fn basis(verdict: Verdict) -> Basis? { verdict.findings[Int(Factor.fixed_hours)].comparison?.basis }

test "overtime on the night before the stretch doesn't hide a drift" {
  office = ["06-30", "07-01", "07-02", "07-03", "07-06"].map(
    day => work_log("2026-{day}", "08:00", "17:00")
  )
  overtime = work_log(each("2026-07-01", "2026-07-02"), "00:30", "01:30")
  verdict = after_free_june(office + [work_log("2026-07-07", "13:00", "17:00"), overtime])
  expect verdict.stretch?.practice.hours == Hours { logged_days: 5, regular_days: 4 }
  expect leaning_and_contradicted(verdict, :fixed_hours) == (:employment, ["A"])
  expect basis(verdict) == :recent_practice
  expect verdict.band == :employee and verdict.has_drifted()
}

test "the evening before the stretch doesn't make four working days pass for five" {
  whole = [work_log("2026-06-30", "20:00", "01:00")]
  cut = [work_log("2026-06-30", "20:00", "00:00"), work_log("2026-07-01", "00:00", "01:00")]
  july =
    List.filled_by(4, at => work_log("2026-07-0{2 + at}", "{10 + 2 * at}:00", "{11 + 2 * at}:00"))
  verdict = after_free_june(july + each(whole, cut))
  expect verdict.stretch?.practice.hours == Hours { logged_days: 4, regular_days: 1 }
  expect leaning_and_contradicted(verdict, :fixed_hours) == (:unknown, [])
  expect basis(verdict) == :stale_evidence
  expect (verdict.band, verdict.band_without_unknowns) == (:employee, :borderline)
  expect verdict.has_drifted()
}

// The engagement runs from day 0 to day 8. Returns the hours of its days from `first_day` on.
fn stretch_hours(
  take logs: List<WorkLog>,
  first_day: OneToEight,
  min_logged_days: OneToFour,
  min_percent: Percent,
) -> Hours? {
  var supplied = Rules { ..demo_rules(), recent_days: 9 - first_day }
  supplied.fixed_hours.min_logged_days = min_logged_days
  supplied.fixed_hours.min_percent = min_percent
  freelancer = under_contract("{Date.from_day_number(0)}", "{Date.from_day_number(8)}", logs)
  verdict_of(freelancer, supplied).stretch?.practice.hours
}

test "a stretch has just the working days that began in it, whatever their overtime" (
  week: MorningWeek,
  first_day: OneToEight,
  min_logged_days: OneToFour,
  min_percent: Percent,
) {
  days = week.days[first_day - 1..].count(day => day is not none)
  expect stretch_hours(week.logs(), first_day, min_logged_days, min_percent)
    == Hours { logged_days: days, regular_days: days }
}

test "a new row at midnight changes nothing in a stretch's hours" (
  shifts: List<(OneToFour, HalfHour, HalfHour)>,
  first_day: OneToFour,
  min_logged_days: OneToFour,
  min_percent: Percent,
) {
  var whole = List<WorkLog>(), rows = List<WorkLog>()
  for (day, start, length) in shifts {
    (from, to) = (1440 * day + 30 * start, 1440 * day + 30 * (start + length))
    cut = min(to, 1440 * (day + 1))
    whole.push(worked(from, to))
    rows.extend([worked(from, cut), worked(cut, to)])
  }

  expect stretch_hours(rows, first_day, min_logged_days, min_percent)
    == stretch_hours(whole, first_day, min_logged_days, min_percent)
}
