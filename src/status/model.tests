// A slow, plain version of the library, written from README.md and NOTES.md. It goes through the
// calendar a day at a time. It must share only the library's types, and none of its functions.
import time { Date }
import ./hours { Hours }
import ./income { Income }
import ./records { Invoice, WorkLog }
import ./rules { FixedHoursRule }

pub fn hours_kept(logs: [WorkLog], rule: FixedHoursRule) -> Hours {
  by_day = hours_from(0, logs, rule.tolerance_minutes)
  by_night = hours_from(12, logs, rule.tolerance_minutes)
  has_fixed_days = by_day.logged_days >= rule.min_logged_days and is_regular(by_day, rule)
  if has_fixed_days or not is_regular(by_night, rule) { by_day } else { by_night }
}

fn is_regular(kept: Hours, rule: FixedHoursRule) -> Bool {
  kept.regular_days >= (kept.logged_days * rule.min_percent).ceil_div(100)
}

// Both ends are in minutes since the midnight at which `day` began.
data Shift { day: Int, start: Int, end: Int }

fn hours_from(first_hour: Int, logs: [WorkLog], tolerance: Int) -> Hours {
  shifts = logs.filter_map(log => shift_of(log, first_hour))
  days = Set.of(shifts.map(shift => shift.day)).map(day => {
    own = shifts.filter(shift => shift.day == day)
    start = own.map(shift => shift.start).min() else panic("the day has a shift")
    end = own.map(shift => shift.end).max() else panic("the day has a shift")
    Shift { day, start, end }
  })

  // A best schedule can be moved later until some day's start, and some day's end, only just fit.
  var best: Size = 0
  for start in days.map(day => day.start + tolerance) {
    for end in days.map(day => day.end + tolerance) {
      fits = days.count(day => max((day.start - start).abs(), (day.end - end).abs()) <= tolerance)
      best = max(best, fits)
    }
  }

  Hours { logged_days: days.size, regular_days: best }
}

fn shift_of(log: WorkLog, first_hour: Int) -> Shift? {
  (from, to) = (try log.start, try log.end)
  start = 60 * from.hour + from.minute
  var end = 60 * to.hour + to.minute
  if end < start { end += 1440 }

  day = log.date.day_number()
  if from.hour >= first_hour { return Shift { day, start, end } }
  Shift { day: day - 1, start: start + 1440, end: end + 1440 }
}

pub fn income_on(days: [Date], invoices: [Invoice], other_income: [Invoice]) -> Income? {
  invoiced = days.filter(day => invoices.any(invoice => bills(invoice, day)))
  if not invoiced.any(day => other_income.any(other => bills(other, day))) { return none }

  from_company = invoices.sum(invoice => part_of(invoice, invoiced))
  from_others = other_income.sum(other => part_of(other, invoiced))
  if from_company == 0 and from_others == 0 { none } else { Income { from_company, from_others } }
}

fn bills(invoice: Invoice, day: Date) -> Bool { invoice.from <= day and day <= invoice.to }

fn part_of(invoice: Invoice, days: [Date]) -> i128 {
  billed = invoice.from.through(invoice.to)
  i128(invoice.dong) * billed.count(day => days.has(day)) / billed.size
}
