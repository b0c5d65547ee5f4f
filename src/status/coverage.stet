// Counts how much of an engagement its logs and invoices speak for.
pub module

import ./engagements { Engagement }
import ./hours
import ./records { WorkLog }
import ./rules { Percent }
import ./spans { Span }

pub data Coverage { covered_days: Int, out_of: Int }

// Returns none if the coverage is enough.
pub fn Coverage.if_below(self, min_percent: Percent) -> Coverage? {
  if @covered_days * 100 < @out_of * min_percent { self } else { none }
}

pub fn of_logs(engagement: Engagement) -> Coverage {
  claim result.covered_days == timed_dates(engagement)
  claim result.out_of == logged_dates(engagement)

  period = engagement.span
  timed = engagement.work_logs.filter(hours.has_times).map(day_of)
  logged = engagement.work_logs.map(day_of)
  proof spans.counts_days_where(
    timed,
    period.first,
    period.last + 1,
    day => is_timed(engagement, day),
  )
  proof spans.counts_days_where(
    logged,
    period.first,
    period.last + 1,
    day => is_logged(engagement, day),
  )
  Coverage {
    covered_days: spans.count_days(timed, period),
    out_of: spans.count_days(logged, period),
  }
}

fn day_of(log: WorkLog) -> Span {
  Span { first: log.date.day_number(), last: log.date.day_number() }
}

pub fn of_invoices(engagement: Engagement) -> Coverage {
  claim result.covered_days == paid_days(engagement) and result.out_of == engagement.engaged_days

  period = engagement.span
  paid = engagement.invoices.filter(invoice => invoice.dong > 0).map(invoice => invoice.span())
  proof spans.counts_days_where(
    paid,
    period.first,
    period.last + 1,
    day => is_paid(engagement, day),
  )
  Coverage { covered_days: spans.count_days(paid, period), out_of: engagement.engaged_days }
}

pub spec fn logged_dates(engagement: Engagement) -> Int {
  calendar(engagement).count(day => is_logged(engagement, day))
}

pub spec fn timed_dates(engagement: Engagement) -> Int {
  calendar(engagement).count(day => is_timed(engagement, day))
}

pub spec fn paid_days(engagement: Engagement) -> Int {
  calendar(engagement).count(day => is_paid(engagement, day))
}

spec fn is_logged(engagement: Engagement, day: Int) -> Bool {
  any log in engagement.work_logs { log.date.day_number() == day }
}

spec fn is_timed(engagement: Engagement, day: Int) -> Bool {
  any log in engagement.work_logs { log.date.day_number() == day and has_two_times(log) }
}

spec fn is_paid(engagement: Engagement, day: Int) -> Bool {
  any invoice in engagement.invoices {
    invoice.dong > 0 and invoice.from.day_number() <= day <= invoice.to.day_number()
  }
}

spec fn calendar(engagement: Engagement) -> [Int] {
  range_list(engagement.span.first, engagement.span.last + 1)
}

spec fn has_two_times(log: WorkLog) -> Bool {
  log.start is some(start)
    and log.end is some(end)
    and (start.hour != end.hour or start.minute != end.minute)
}
