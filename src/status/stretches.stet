// Judges an engagement's recent stretch on its own evidence, and says where it decides a factor.
pub module

import time { Date }
import ./engagements { Engagement }
import ./factors { Factor }
import ./findings { Basis, Comparison, Finding, Practice }
import ./records { Contract }
import ./rules { Band, Rules }

// The last `recent_days` of an engagement that's longer than that.
pub data Stretch {
  from: Date,
  to: Date,
  // The band that each would get alone, with unknown factors counting toward employment.
  whole_band: Band,
  stretch_band: Band,
  // Its `engaged_days` are the whole engagement's, since continuity always is.
  practice: Practice,
}

// `whole` is the practice of the whole engagement.
pub fn Stretch.of(engagement: Engagement, whole: Practice, rules: Rules) -> Stretch? {
  claim (result is not none)
    == (rules.recent_days is some(days) and engagement.span.last - engagement.span.first >= days)
  claim if result is some(stretch) {
    stretch.to.day_number() == engagement.span.last
      and rules.recent_days is some(days)
      and stretch.to.day_number() - stretch.from.day_number() + 1 == days
  }

  // It's judged as any engagement is, except that continuity is the whole's.
  claim if result is some(stretch) {
    rules.recent_days is some(days)
      and engagement.last_days(days) is some(own)
      and stretch.practice
        == Practice { ..Practice.of(own, rules), engaged_days: whole.engaged_days }
  }

  claim if result is some(stretch) {
    stretch.whole_band == rules.band(open_factors(whole, rules))
      and stretch.stretch_band == rules.band(open_factors(stretch.practice, rules))
  }

  recent = try engagement.last_days(try rules.recent_days)
  practice = Practice { ..Practice.of(recent, rules), engaged_days: whole.engaged_days }
  Stretch {
    from: Date.from_day_number(recent.span.first),
    to: Date.from_day_number(recent.span.last),
    whole_band: band_alone(whole, rules),
    stretch_band: band_alone(practice, rules),
    practice,
  }
}

// The factors that this practice shows to hold, or leaves unknown.
pub spec fn open_factors(practice: Practice, rules: Rules) -> [Factor] {
  claim result.size <= Factor.all.size
  claim every factor: Factor {
    result.has(factor) == (practice.shows(factor, rules) != false)
  }

  Factor.all.filter(factor => practice.shows(factor, rules) != false)
}

fn band_alone(practice: Practice, rules: Rules) -> Band {
  rules.band(Factor.all.filter(factor => practice.shows(factor, rules) != false))
}

pub fn Stretch.own_contracts(self, contracts: [Contract]) -> List<Contract> {
  contracts.filter(contract => not contract.ended_before(@from))
}

pub fn Stretch.earlier_contracts(self, contracts: [Contract]) -> List<Contract> {
  contracts.filter(contract => contract.ended_before(@from))
}

fn basis_of(in_whole: Bool?, in_stretch: Bool?) -> Basis {
  if in_stretch == true and in_whole != true { return :recent_practice }
  if in_whole == false and in_stretch is none { :stale_evidence } else { :whole }
}

// `in_whole` and `contracts` are the whole engagement's.
pub fn Stretch.decide(
  self,
  factor: Factor,
  in_whole: Bool?,
  contracts: [Contract],
  rules: Rules,
) -> Finding {
  claim result.factor == factor
  claim every id in result.contradicted_contracts {
    any contract in contracts {
      shown = if contract.ended_before(@from) and result.comparison is some(both) {
        both.in_whole
      } else {
        result.in_practice
      }

      contract.id == id and shown is some(held) and contract.terms.say(factor) == (not held)
    }
  }

  claim result.comparison is some(both)
    and result.in_practice == if both.basis == :whole { both.in_whole } else { both.in_stretch }

  in_stretch = @practice.shows(factor, rules)
  comparison = Comparison { in_whole, in_stretch, basis: basis_of(in_whole, in_stretch) }
  if comparison.basis == :whole {
    return Finding { ..findings.decide(factor, in_whole, contracts), comparison }
  }

  earlier = findings.decide(factor, in_whole, @earlier_contracts(contracts))
  recent = findings.decide(factor, in_stretch, @own_contracts(contracts))
  Finding {
    ..recent,
    contradicted_contracts: earlier.contradicted_contracts + recent.contradicted_contracts,
    comparison,
  }
}
