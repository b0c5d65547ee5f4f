// Works out from the logs whether a freelancer kept fixed hours.
pub module

import time { TimeOfDay }
import ./records { WorkLog }
import ./rules { FixedHoursRule }

const minutes_per_day = 24 * 60
const midnight = 0
const noon = 12 * 60

// Of the days that have times in the logs, `regular_days` is the most that fit one schedule.
pub data Hours { logged_days: Size, regular_days: Size }

// Both are in minutes.
data WorkingDay { start: Int, end: Int }

// Returns none if too few days were logged to tell.
pub fn Hours.are_fixed(self, rule: FixedHoursRule) -> Bool? {
  // Having no logs doesn't show that the hours were free.
  claim if @logged_days == 0 { result is none }
  claim (result is none) == (@logged_days < rule.min_logged_days)
  claim if result is some(is_fixed) {
    is_fixed == (100 * @regular_days / @logged_days >= rule.min_percent)
  }

  if @logged_days < rule.min_logged_days { none } else { @are_regular(rule) }
}

fn Hours.are_regular(self, rule: FixedHoursRule) -> Bool {
  @regular_days * 100 >= @logged_days * rule.min_percent
}

pub fn measure(logs: [WorkLog], rule: FixedHoursRule) -> Hours {
  // Too few logs with times can't show that the hours were free.
  claim if logs.count(log => log.start is not none) < rule.min_logged_days {
    result.are_fixed(rule) is none
  }

  by_day = measure_from(midnight, logs, rule.tolerance_minutes)
  if by_day.are_fixed(rule) == true { return by_day }

  // A regular night shift can look erratic when it's cut at midnight. That mustn't pass for free
  // hours, even if there are too few nights to show fixed ones.
  by_night = measure_from(noon, logs, rule.tolerance_minutes)
  if by_night.are_regular(rule) { by_night } else { by_day }
}

fn measure_from(day_start: Int, logs: [WorkLog], tolerance: Size) -> Hours {
  days = working_days(day_start, logs)
  Hours { logged_days: days.size, regular_days: most_on_one_schedule(days, tolerance) }
}

// The shifts that begin on one day count once, from the first start to the last end.
fn working_days(day_start: Int, logs: [WorkLog]) -> List<WorkingDay> {
  claim result.size <= logs.count(log => log.start is not none)

  var days = Map<Int, WorkingDay>()
  for log in logs {
    (some(clock_in), some(clock_out)) = (log.start, log.end) else continue
    began = log.date.day_number() * minutes_per_day + minute_of(clock_in) - day_start
    start = began.floor_mod(minutes_per_day)
    end = start + (minute_of(clock_out) - minute_of(clock_in)).floor_mod(minutes_per_day)

    edit day = days.get_or_insert(began.floor_div(minutes_per_day), WorkingDay { start, end })
    day = WorkingDay { start: min(day.start, start), end: max(day.end, end) }
  }

  days.values()
}

fn minute_of(clock: TimeOfDay) -> Int { clock.hour * 60 + clock.minute }

// Days fit one schedule if their starts, and also their ends, are at most twice the tolerance
// apart. An average wouldn't do as the schedule, since a few odd days would drag it off the rest.
fn most_on_one_schedule(days: [WorkingDay], tolerance: Size) -> Size {
  spread = 2 * tolerance
  by_end = days.sorted_by(day => day.end)
  var most: Size = 0
  for earliest in Set.of(days.map(day => day.start)) {
    ends = by_end.filter(day => 0 <= day.start - earliest <= spread).map(day => day.end)
    for at, first in ends {
      most = max(most, ends[at..].partition_point(end => end - first <= spread))
    }
  }

  most
}
