// Judges an engagement's recent stretch on its own evidence.
pub module

import time { Date }
import ./engagements { Engagement }
import ./factors { Factor }
import ./findings { Practice }
import ./rules { Band, Rules }

// The last `recent_days` of an engagement that's longer than that.
pub data Stretch {
  from: Date,
  to: Date,
  // The band that each would get alone, with unknown factors counting toward employment.
  whole_band: Band,
  stretch_band: Band,
  // Its `engaged_days` are the whole engagement's, since continuity always is.
  practice: Practice,
}

// `whole` is the practice of the whole engagement.
pub fn Stretch.of(engagement: Engagement, whole: Practice, rules: Rules) -> Stretch? {
  recent = try engagement.last_days(try rules.recent_days)
  practice = Practice { ..Practice.of(recent, rules), engaged_days: whole.engaged_days }
  Stretch {
    from: Date.from_day_number(recent.span.first),
    to: Date.from_day_number(recent.span.last),
    whole_band: band_alone(whole, rules),
    stretch_band: band_alone(practice, rules),
    practice,
  }
}

fn band_alone(practice: Practice, rules: Rules) -> Band {
  rules.band(Factor.all.filter(factor => practice.shows(factor, rules) != false))
}
