// Looks past `as_of`, to the day on which signed contracts will bring an engagement continuity.
pub module

import time { Date }
import ./engagements { Engagement }
import ./factors { Factor }
import ./records { Contract }
import ./rules { Band, Rules, more_factors_never_help }
import ./spans
import ./verdicts { Verdict, counted }

pub data Warning {
  continuity_on: Date,
  // The band with continuity and today's other factors, where unknown ones count toward employment.
  band: Band,
}

// `latest` is a freelancer's latest engagement, and `today` is its verdict. `contracts` are all
// of theirs, so any of their days that come after that engagement are after `as_of` too.
pub fn find(latest: Engagement, today: Verdict, contracts: [Contract], rules: Rules) -> Warning? {
  // There's a warning just when contracts will bring continuity, and it gives that day.
  claim if result is some(warning) {
    brings_continuity(warning.continuity_on, latest, contracts, rules)
  }

  claim every date: Date {
    if brings_continuity(date, latest, contracts, rules) { result?.continuity_on == date }
  }

  claim if result is some(warning) {
    latest.span.last < warning.continuity_on.day_number()
      and any contract in contracts { contract.runs_on(warning.continuity_on) }
  }

  // Its band is from continuity and the factors that count today, and is never lower than theirs.
  claim if result is some(warning) {
    warning.band == rules.band(counted(today.findings) + [Factor.continuity])
      and warning.band.severity >= rules.band(counted(today.findings)).severity
  }

  prove every date: Date {
    if brings_continuity(date, latest, contracts, rules) {
      latest.engaged_days < rules.continuity.min_days
    }
  }

  if latest.engaged_days >= rules.continuity.min_days { return none }

  signed = contracts.map(contract => contract.full_span())
  day = try spans.nth_day_after(
    signed,
    latest.span.last,
    rules.continuity.min_days - latest.engaged_days,
    rules.renewal_gap_days,
  )
  prove every date: Date {
    if brings_continuity(date, latest, contracts, rules) { date.day_number() == day }
  }

  prove any contract in contracts {
    contract.full_span().has(Date.from_day_number(day).day_number())
  }

  against = verdicts.factors_against(today.findings) + [Factor.continuity]

  // Adding continuity can't lower today's band.
  proof more_factors_never_help(rules, counted(today.findings), against)
  Warning { continuity_on: Date.from_day_number(day), band: rules.band(against) }
}

// `date` is the contracted day that makes up what the engagement lacks, with no break before it.
spec fn brings_continuity(
  date: Date,
  latest: Engagement,
  contracts: [Contract],
  rules: Rules,
) -> Bool {
  spans.is_nth_day_after(
    date.day_number(),
    contracts.map(contract => contract.full_span()),
    latest.span.last,
    rules.continuity.min_days - latest.engaged_days,
    rules.renewal_gap_days,
  )
}
