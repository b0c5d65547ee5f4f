// Counts how much of an engagement its logs and invoices speak for.
pub module

import ./engagements { Engagement }
import ./records { WorkLog }

pub spec fn logged_dates(engagement: Engagement) -> Int {
  calendar(engagement).count(day => {
    any log in engagement.work_logs { log.date.day_number() == day }
  })
}

pub spec fn timed_dates(engagement: Engagement) -> Int {
  calendar(engagement).count(day => {
    any log in engagement.work_logs { log.date.day_number() == day and has_two_times(log) }
  })
}

pub spec fn paid_days(engagement: Engagement) -> Int {
  calendar(engagement).count(day => {
    any invoice in engagement.invoices {
      invoice.dong > 0 and invoice.from.day_number() <= day <= invoice.to.day_number()
    }
  })
}

spec fn calendar(engagement: Engagement) -> [Int] {
  range_list(engagement.span.first, engagement.span.last + 1)
}

spec fn has_two_times(log: WorkLog) -> Bool {
  log.start is some(start)
    and log.end is some(end)
    and (start.hour != end.hour or start.minute != end.minute)
}
