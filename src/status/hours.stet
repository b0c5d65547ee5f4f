// Works out from the logs whether a freelancer kept fixed hours.
pub module

import time { TimeOfDay }
import ./records { WorkLog }
import ./rules { FixedHoursRule }
import ./spans { Span }

const minutes_per_day = 24 * 60
const rest_between_days = 12 * 60
const end_of_night = 5 * 60

// To join a working day, a later shift has to be over within one of these of the day's start.
const limit_after_short_pause = 20 * 60
const limit_for_overtime = 23 * 60  // from 06:00 to the end of the night

// Of the days that have times in the logs, `regular_days` is the most whose starts agree.
pub data Hours { logged_days: Size, regular_days: Size }

// A log, a shift or a whole working day, in minutes since the start of day 0.
data Stint { start: Int, end: Int }

// Returns the day number of the date on which it began.
fn Stint.first_date(self) -> Int { @start.floor_div(minutes_per_day) }

// Returns none if too few days were logged to tell.
pub fn Hours.are_fixed(self, rule: FixedHoursRule) -> Bool? {
  // Having too few logs, or none, doesn't show that the hours were free.
  claim (result is none) == (@logged_days < rule.min_logged_days)
  claim if result is some(is_fixed) {
    is_fixed == (100 * @regular_days / @logged_days >= rule.min_percent)
  }

  if @logged_days < rule.min_logged_days { return none }
  @regular_days * 100 >= @logged_days * rule.min_percent
}

// Counts the working days that began in `period`. Pass the logs from before it too, since they show
// whether the work on its first night belongs to the day before.
pub fn measure(logs: [WorkLog], rule: FixedHoursRule, period: Span) -> Hours {
  // Too few logs with any time between their start and end can't show that the hours were free.
  claim if logs.count(log => log.start != log.end and period.has(log.date.day_number()))
      < rule.min_logged_days {
    result.are_fixed(rule) is none
  }

  timed = logs.filter_map(stint_of)
  prove begun_in(period, timed)
    <= logs.count(log => log.start != log.end and period.has(log.date.day_number()))
  shifts = join(timed.sorted_by(stint => stint.start), has_no_pause)

  // Working days are found by the rests between them. If the hours then look free, they're found
  // again by date, since a regular split shift looks erratic when its pause is taken for a rest.
  by_rest = tally(working_days(shifts, period, continues_by_rest), rule.tolerance_minutes)
  if by_rest.are_fixed(rule) != false { return by_rest }
  tally(working_days(shifts, period, continues_by_date), rule.tolerance_minutes)
}

pub fn has_times(log: WorkLog) -> Bool { stint_of(log) is not none }

// Equal times are what a timesheet has for a day off or a missed clock-out, so they show no hours.
fn stint_of(log: WorkLog) -> Stint? {
  claim if result is some(stint) {
    log.start != log.end and stint.first_date() == log.date.day_number()
  }

  (clock_in, clock_out) = (minute_of(try log.start), minute_of(try log.end))
  if clock_in == clock_out { return none }

  start = log.date.day_number() * minutes_per_day + clock_in
  Stint { start, end: start + (clock_out - clock_in).floor_mod(minutes_per_day) }
}

fn minute_of(clock: TimeOfDay) -> Int { clock.hour * 60 + clock.minute }

// Joins logs into shifts, or shifts into working days. `parts` are earliest first, and each whole
// runs from its first start to its last end.
fn join(parts: [Stint], belongs: pure fn(Stint, Stint) -> Bool) -> List<Stint> {
  claim every period: Span { begun_in(period, result) <= begun_in(period, parts) }

  var wholes = List<Stint>()
  for at, next in parts {
    invariant every period: Span { begun_in(period, wholes) <= begun_in(period, parts[..at]) }

    if wholes.last() is some(whole) and belongs(whole, next) {
      wholes[wholes.size - 1] = Stint { start: whole.start, end: max(whole.end, next.end) }
    } else {
      wholes.push(next)
    }
  }

  wholes
}

spec fn begun_in(period: Span, stints: [Stint]) -> Int {
  stints.count(stint => period.has(stint.first_date()))
}

// Many timesheets start a new row at midnight, though nobody started work then.
fn has_no_pause(shift: Stint, log: Stint) -> Bool { log.start <= shift.end }

// `continues` is one of the two ways below. In either, a day also has its overtime.
fn working_days(
  shifts: [Stint],
  period: Span,
  continues: pure fn(Stint, Stint) -> Bool,
) -> List<Stint> {
  claim result.size <= begun_in(period, shifts)

  join(shifts, (day, shift) => is_overtime(day, shift) or continues(day, shift))
    .filter(day => period.has(day.first_date()))
}

// The limit on the day's length keeps an early worker's next morning from passing for overtime.
fn is_overtime(day: Stint, shift: Stint) -> Bool {
  next_midnight = (day.first_date() + 1) * minutes_per_day
  shift.end <= min(next_midnight + end_of_night, day.start + limit_for_overtime)
}

// The first way to find working days, in which a day lasts until a full rest. The limit on its
// length parts the days of someone who never takes one.
fn continues_by_rest(day: Stint, shift: Stint) -> Bool {
  shift.start - day.end < rest_between_days and shift.end <= day.start + limit_after_short_pause
}

// The second way, in which a day has the shifts that begin on its date.
fn continues_by_date(day: Stint, shift: Stint) -> Bool { day.first_date() == shift.first_date() }

fn tally(days: [Stint], tolerance: Size) -> Hours {
  Hours { logged_days: days.size, regular_days: most_on_one_schedule(days, tolerance) }
}

// Days fit one schedule if their starts are at most twice the tolerance apart, whenever they end.
// An average wouldn't do as the schedule, since a few odd days would drag it off the rest.
fn most_on_one_schedule(days: [Stint], tolerance: Size) -> Size {
  // 00:05 is close to 23:55, so each start is tried a day later too. One schedule's starts are less
  // than a day apart, so it can't have both copies.
  spread = min(2 * tolerance, minutes_per_day - 1)
  starts = days.map(day => day.start.floor_mod(minutes_per_day)).sorted()
  twice_round = starts + starts.map(start => start + minutes_per_day)
  var most: Size = 0
  for at, first in starts {
    while twice_round.get(at + most) is some(next) and next - first <= spread { most += 1 }
  }

  most
}
