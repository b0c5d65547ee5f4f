// The cases of work around midnight are in nights.tests.
import time { Date }
import ./drawn { Lateness, OneToSix, worked }
import ./model
import ./records { Answers, Terms }
import ./rules { Percent }
import ./samples {
  date, december, hours_of, in_december, in_march, leaning_and_contradicted, office_week,
  usual_rule, verdict_of, work_log,
}
import ./verdicts { ContradictedTerm }

expect Hours { logged_days: 10, regular_days: 8 }.are_fixed(usual_rule) == true
expect Hours { logged_days: 1000, regular_days: 799 }.are_fixed(usual_rule) == false
expect Hours { logged_days: 2, regular_days: 1 }.are_fixed(usual_rule) == false
expect Hours { logged_days: 1, regular_days: 1 }.are_fixed(usual_rule) is none

test "a lunch break or a repeated entry is still one day, and a log with no times is none" {
  logs = [
    work_log("2026-03-02", "13:00", "18:00"),
    work_log("2026-03-03", "09:00", "18:00"),
    work_log("2026-03-03", "09:00", "18:00"),
    work_log("2026-03-02", "09:00", "12:00"),
    WorkLog { date: date("2026-03-04") },
  ]

  expect hours_of(logs, usual_rule) == Hours { logged_days: 2, regular_days: 2 }
}

test "the tolerance reaches both ways from the schedule" {
  early = work_log("2026-03-02", "08:30", "17:30")
  expect hours_of([early, work_log("2026-03-03", "09:30", "18:30")], usual_rule).regular_days == 2
  expect hours_of([early, work_log("2026-03-03", "09:31", "18:30")], usual_rule).regular_days == 1
  expect hours_of([early, work_log("2026-03-03", "09:30", "18:31")], usual_rule).regular_days == 2
}

test "starts agree if they're within the tolerance of one time" {
  agreeing = verdict_of(in_march(["08:30", "09:30", "09:00", "09:00", "14:00"]))
  expect agreeing.practice.hours == Hours { logged_days: 5, regular_days: 4 }
  expect leaning_and_contradicted(agreeing, :fixed_hours) == (:employment, [])

  apart = verdict_of(in_march(["08:30", "09:31", "09:00", "09:00", "14:00"]))
  expect apart.practice.hours == Hours { logged_days: 5, regular_days: 3 }
  expect leaning_and_contradicted(apart, :fixed_hours) == (:independence, [])
}

test "overtime and a Saturday morning don't make the hours free" {
  var freelancer = in_march(["09:00"; 6], Terms { fixed_hours: false })
  freelancer.work_logs[1] = work_log("2026-03-03", "09:00", "20:00")
  freelancer.work_logs[3] = work_log("2026-03-05", "09:00", "20:00")
  freelancer.work_logs[5] = work_log("2026-03-07", "09:00", "12:00")
  freelancer.answers.push(Answers {
    by: "Lead",
    about: date("2026-03-31"),
    supervision: true,
    company_equipment: false,
    personal_service: true,
  })

  verdict = verdict_of(freelancer)
  expect verdict.practice.hours == Hours { logged_days: 6, regular_days: 6 }
  expect leaning_and_contradicted(verdict, :fixed_hours) == (:employment, ["A"])
  expect verdict.contradictions
    == [:term(ContradictedTerm { factor: :fixed_hours, contracts: ["A"], in_practice: true })]
  expect (verdict.band, verdict.band_without_unknowns) == (:employee, :employee)
  expect (verdict.tests[1].band, verdict.tests[1].score) == (:employee, 9)
}

test "a tolerance of half a day fits every start, and counts each once" {
  logs = [
    work_log("2026-03-02", "00:00", "04:00"),
    work_log("2026-03-04", "08:00", "12:00"),
    work_log("2026-03-06", "16:00", "20:00"),
  ]

  rule = FixedHoursRule { ..usual_rule, tolerance_minutes: each(720, 100_000) }
  expect hours_of(logs, rule) == Hours { logged_days: 3, regular_days: 3 }
}

test "a day isn't counted twice for having a lunch break" {
  logs = [work_log("2026-03-02", "09:00", "12:00"), work_log("2026-03-02", "13:00", "18:00")]
  expect hours_of(logs, FixedHoursRule { ..usual_rule, min_percent: 50 }).logged_days == 1
}

test "free mornings aren't fixed hours, however regular the afternoons are" {
  mornings = [(7, "06:00"), (8, "07:15"), (9, "08:30"), (10, "09:45"), (11, "11:00")]
  verdict = in_december(mornings.flat_map(((day, start)) => [
    december(day, start, "12:00"),
    december(day, "13:30", "17:00"),
  ]))

  expect verdict.practice.hours == Hours { logged_days: 5, regular_days: 1 }
  expect leaning_and_contradicted(verdict, :fixed_hours) == (:independence, [])
}

test "extra work before the usual start, or on days off, can look free" {
  early = in_december(office_week() + [8, 10].map(day => december(day, "06:00", "06:15")))
  expect early.practice.hours == Hours { logged_days: 5, regular_days: 3 }
  expect leaning_and_contradicted(early, :fixed_hours) == (:independence, [])

  weekend = in_december(office_week() + [12, 13].map(day => december(day, "14:00", "15:00")))
  expect weekend.practice.hours == Hours { logged_days: 7, regular_days: 5 }
  expect leaning_and_contradicted(weekend, :fixed_hours) == (:independence, [])
}

test "an afternoon and the next morning are two days" {
  logs = [
    work_log("2026-03-02", "09:00", "18:00"),
    work_log("2026-03-03", "09:00", "18:00"),
    work_log("2026-03-04", "09:00", "18:00"),
    work_log("2026-03-07", "13:00", "20:00"),
    work_log("2026-03-08", "11:00", "20:00"),
  ]

  expect hours_of(logs, FixedHoursRule { ..usual_rule, min_percent: 75 })
    == Hours { logged_days: 5, regular_days: 3 }
}

test "a split shift is regular even if its pause is as long as a rest" {
  logs = ["2026-03-02", "2026-03-03"].flat_map(day => [
    work_log(day, "07:00", "09:00"),
    work_log(day, "21:00", "23:00"),
  ])
  expect hours_of(logs, usual_rule) == Hours { logged_days: 2, regular_days: 2 }
}

test "a day off that a timesheet gives as 00:00 to 00:00 doesn't show free hours" {
  logs = [
    work_log("2026-03-05", "09:00", "18:00"),
    work_log("2026-03-06", "09:00", "18:00"),
    work_log("2026-03-07", "00:00", "00:00"),
  ]

  expect hours_of(logs, usual_rule) == Hours { logged_days: 2, regular_days: 2 }
}

type ClockHour = Int where 0 <= it < 24

test "the same two shifts on every working day never show free hours" (
  is_worked: [Bool; 7],
  start: ClockHour,
  before: OneToSix,
  pause: OneToSix,
  after: OneToSix,
  min_logged_days: OneToSix,
  min_percent: Percent,
) {
  var logs = List<WorkLog>()
  for day in 0..7 {
    if not is_worked[day] { continue }
    began = 24 * day + start
    resumed = began + before + pause
    logs.push(worked(60 * began, 60 * (began + before)))
    logs.push(worked(60 * resumed, 60 * (resumed + after)))
  }

  rule = FixedHoursRule { min_logged_days, tolerance_minutes: 0, min_percent }
  expect hours_of(logs, rule).are_fixed(rule) != false
  if logs.size / 2 >= min_logged_days { expect hours_of(logs, rule).are_fixed(rule) == true }
}

type ClockMinute = Int where 0 <= it < 1440
type UnderHalfADay = Int where 1 <= it < 720

test "any daily routine of up to 20 hours is fixed, whenever it starts" (
  lateness: [Lateness?; 7],  // This is none for a day off.
  start: ClockMinute,
  shifts_and_pauses: [(UnderHalfADay, UnderHalfADay); 4],
) {
  var logs = List<WorkLog>()
  for day in 0..7 {
    late = lateness[day] else continue
    began = 1440 * day + start + late
    var now = began
    for (length, pause) in shifts_and_pauses {
      if now + length <= began + 20 * 60 { logs.push(worked(now, now + length)) }
      now += length + pause
    }
  }

  days = lateness.count(late => late is not none)
  rule = FixedHoursRule { min_logged_days: max(days, 1), tolerance_minutes: 30, min_percent: 100 }
  expect hours_of(logs, rule) == Hours { logged_days: days, regular_days: days }
}

type DayLength = Int where 1 <= it <= 22 * 60

test "days that start together are fixed, whenever they end" (
  days: [(Lateness, DayLength)?; 7],  // This is none for a day off.
  start: ClockMinute,
) {
  var logs = List<WorkLog>()
  for day in 0..7 {
    (late, length) = days[day] else continue
    began = 1440 * day + start + late
    logs.push(worked(began, began + length))
  }

  rule = FixedHoursRule { min_logged_days: 1, tolerance_minutes: 30, min_percent: 100 }
  expect hours_of(logs, rule) == Hours { logged_days: logs.size, regular_days: logs.size }
}

type HourOfWork = Int where 0 <= it < 12

test "however erratic they are, too few working days show nothing" (
  days: [(ClockHour, List<HourOfWork>); 4],
  min_percent: Percent,
) {
  var logs = List<WorkLog>()
  for at, (start, hours_worked) in days {
    for hour in hours_worked {
      began = 72 * at + start + hour
      logs.push(worked(60 * began, 60 * (began + 1)))
    }
  }

  min_logged_days = days.count(day => not day.1.is_empty()) + 1
  rule = FixedHoursRule { ..usual_rule, min_logged_days, min_percent }
  expect hours_of(logs, rule).are_fixed(rule) is none
}

test "logs with no hours in them make no difference to the working days" (
  logs: List<WorkLog>,
  blanks: List<(Date, TimeOfDay?)>,
) {
  empty = blanks.map(((day, clock)) => WorkLog { date: day, start: clock, end: clock })
  expect hours_of(logs + empty, usual_rule) == hours_of(logs, usual_rule)
}

type DaytimeHour = Int where 8 <= it < 20

test "work between 08:00 and 20:00 counts once for each date, under any rule" (
  shifts: List<(OneToSix, DaytimeHour, DaytimeHour)>,
  rule: FixedHoursRule,
) {
  logs = shifts.map(
    ((day, a, b)) => worked(1440 * day + 60 * min(a, b), 1440 * day + 60 * (max(a, b) + 1))
  )
  expect hours_of(logs, rule).logged_days == Set.of(logs.map(log => log.date)).size
}

type Minute = Int where 0 <= it <= 12
type Slack = Int where 0 <= it <= 3

test "the search finds as many days as trying every schedule" (
  minutes: List<(Minute, Minute)>,
  tolerance: Slack,
) {
  var logs = List<WorkLog>(), best = 0
  for day, (start, end) in minutes {
    logs.push(WorkLog {
      date: Date.from_day_number(day),
      start: TimeOfDay.of(9, start, 0),
      end: TimeOfDay.of(18, end, 0),
    })
  }

  for start in 0..=12 {
    best = max(best, minutes.count(day => (day.0 - start).abs() <= tolerance))
  }

  hours = hours_of(logs, FixedHoursRule { ..usual_rule, tolerance_minutes: tolerance })
  expect hours == Hours { logged_days: minutes.size, regular_days: best }
}

type Quarter = Int where 0 <= it < 4
type Drift = Int where -2 <= it <= 2

// A time that's within two minutes of midnight, 06:00, noon or 18:00.
data NearQuarter { quarter: Quarter, drift: Drift, second: Minute }

fn NearQuarter.clock(self) -> TimeOfDay? {
  minute = (360 * @quarter + @drift).floor_mod(1440)
  TimeOfDay.of(minute / 60, minute % 60, @second)
}

// The dates lie on both sides of day 0, where a division could round the wrong way.
fn logs_of(shifts: [(Drift, NearQuarter, NearQuarter)]) -> List<WorkLog> {
  shifts.map(((day, start, end)) => {
    WorkLog { date: Date.from_day_number(day), start: start.clock(), end: end.clock() }
  })
}

test "shifts around noon and midnight, in any order, match the model" (
  shifts: List<(Drift, NearQuarter, NearQuarter)>,
  min_logged_days: OneToSix,
  tolerance_minutes: Slack,
  min_percent: Percent,
) {
  logs = logs_of(shifts)
  rule = FixedHoursRule { min_logged_days, tolerance_minutes, min_percent }
  expect hours_of(logs, rule) == model.hours_kept(logs, rule)
}

test "ignoring the ends never makes the hours look freer" (
  shifts: List<(Drift, NearQuarter, NearQuarter)>,
  min_logged_days: OneToSix,
  tolerance_minutes: Slack,
  min_percent: Percent,
) {
  logs = logs_of(shifts)
  rule = FixedHoursRule { min_logged_days, tolerance_minutes, min_percent }
  by_both_ends = model.hours_kept_at_both_ends(logs, rule).are_fixed(rule)
  by_starts = hours_of(logs, rule).are_fixed(rule)
  expect by_starts == true or by_starts == by_both_ends
}
