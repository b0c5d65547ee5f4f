// Judges an engagement's recent stretch on its own evidence, and says where it decides a factor.
pub module

import time { Date }
import ./engagements { Engagement }
import ./factors { Factor }
import ./findings { Basis, Comparison, Practice }
import ./records { Contract }
import ./rules { Band, Rules }

// The last `recent_days` of an engagement that's longer than that.
pub data Stretch {
  from: Date,
  to: Date,
  // The band that each would get alone, with unknown factors counting toward employment.
  whole_band: Band,
  stretch_band: Band,
  // Its `engaged_days` are the whole engagement's, since continuity always is.
  practice: Practice,
}

// `whole` is the practice of the whole engagement.
pub fn Stretch.of(engagement: Engagement, whole: Practice, rules: Rules) -> Stretch? {
  claim (result is not none)
    == (rules.recent_days is some(days) and engagement.span.last - engagement.span.first >= days)
  claim if result is some(stretch) {
    stretch.to.day_number() == engagement.span.last
      and rules.recent_days is some(days)
      and stretch.to.day_number() - stretch.from.day_number() + 1 == days
  }

  // It's judged as any engagement is, except that continuity is the whole's.
  claim if result is some(stretch) {
    rules.recent_days is some(days)
      and engagement.last_days(days) is some(own)
      and stretch.practice == Practice.of_part(own, engagement, rules)
  }

  claim if result is some(stretch) {
    stretch.whole_band == rules.band(open_factors(whole, rules))
      and stretch.stretch_band == rules.band(open_factors(stretch.practice, rules))
  }

  recent = try engagement.last_days(try rules.recent_days)
  practice = Practice.of_part(recent, engagement, rules)
  Stretch {
    from: Date.from_day_number(recent.span.first),
    to: Date.from_day_number(recent.span.last),
    whole_band: band_alone(whole, rules),
    stretch_band: band_alone(practice, rules),
    practice,
  }
}

// The factors that this practice shows to hold, or leaves unknown.
pub spec fn open_factors(practice: Practice, rules: Rules) -> [Factor] {
  claim result.size <= Factor.all.size
  claim every factor: Factor {
    result.has(factor) == (practice.shows(factor, rules) != false)
  }

  Factor.all.filter(factor => practice.shows(factor, rules) != false)
}

fn band_alone(practice: Practice, rules: Rules) -> Band {
  rules.band(Factor.all.filter(factor => practice.shows(factor, rules) != false))
}

pub fn Stretch.own_contracts(self, contracts: [Contract]) -> List<Contract> {
  contracts.filter(contract => not contract.ended_before(@from))
}

pub fn Stretch.earlier_contracts(self, contracts: [Contract]) -> List<Contract> {
  contracts.filter(contract => contract.ended_before(@from))
}

// Sets what the stretch shows of a factor beside what the whole does, and says which decides it.
pub fn Stretch.compare(self, factor: Factor, in_whole: Bool?, rules: Rules) -> Comparison {
  in_stretch = @practice.shows(factor, rules)
  Comparison { in_whole, in_stretch, basis: basis_of(in_whole, in_stretch) }
}

fn basis_of(in_whole: Bool?, in_stretch: Bool?) -> Basis {
  if in_stretch == true and in_whole != true { return :recent_practice }
  if in_whole == false and in_stretch is none { :stale_evidence } else { :whole }
}
