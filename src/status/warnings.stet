// Looks past `as_of`, to the day on which signed contracts will bring an engagement continuity.
pub module

import time { Date }
import ./engagements { Engagement }
import ./factors { Factor }
import ./findings { Finding }
import ./records { Contract }
import ./rules { Band, Rules }
import ./spans

pub data Warning {
  continuity_on: Date,
  // The band with continuity and today's other factors, where unknown ones count toward employment.
  band: Band,
}

// `latest` is a freelancer's latest engagement, and `today` has its findings. `contracts` are all
// of theirs, so any of their days that come after that engagement are after `as_of` too.
pub fn find(latest: Engagement, today: [Finding], contracts: [Contract], rules: Rules) -> Warning? {
  if latest.engaged_days >= rules.continuity.min_days { return none }

  day = try spans.nth_day_after(
    contracts.map(contract => contract.full_span()),
    latest.span.last,
    rules.continuity.min_days - latest.engaged_days,
    rules.renewal_gap_days,
  )
  against = Factor.all.filter(
    factor => factor == :continuity or today[Int(factor)].points_to != :independence
  )
  Warning { continuity_on: Date.from_day_number(day), band: rules.band(against) }
}
