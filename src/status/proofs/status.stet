// Why a freelancer's answers reach the findings of the right assessment, and why warnings are
// sound.
part of status

proof fn own_answers_are_heeded(
  assessed: Assessment,
  freelancer: Freelancer,
  engagement: Engagement,
  rules: Rules,
) {
  require engagement.has_own_records(freelancer) and assessed.freelancer == freelancer.id
  require assessed.from.day_number() == engagement.span.first
  require assessed.to.day_number() == engagement.span.last
  require verdicts.judge(engagement, rules) returns _
  require assessed.verdict == verdicts.judge(engagement, rules)
  claim assessed.heeds_answers(freelancer)

  // The assessment's dates pick out the same records as the engagement's days did.
  filter_same(
    freelancer.answers,
    given => engagement.includes(given.about),
    given => assessed.includes(given.about),
  )
  prove engagement.answers == freelancer.answers.filter(given => assessed.includes(given.about))
  filter_same(
    freelancer.contracts,
    contract => engagement.includes(contract.from),
    contract => assessed.includes(contract.from),
  )
  prove engagement.contracts
    == freelancer.contracts.filter(contract => assessed.includes(contract.from))

  verdict = assessed.verdict
  prove every factor: Factor {
    in_stretch = verdict.stretch?.practice.shows(factor, rules)
    shows_independence(verdict, factor)
      == (verdict.practice.shows(factor, rules) == false
        and (verdict.stretch is none or in_stretch == false))
  } by {
    prove verdict.findings.map(finding => finding.factor)[Int(factor)] == factor
    prove verdict.findings[Int(factor)].factor == factor
  }

  if verdict.stretch is some(recent)
      and rules.recent_days is some(days)
      and engagement.last_days(days) is some(own) {
    prove recent.from == Date.from_day_number(own.span.first)
    prove own.answers == engagement.answers.filter(given => recent.from <= given.about)
    prove own.contracts
      == engagement.contracts.filter(contract => not contract.ended_before(recent.from))
    prove recent.practice == Practice.of_part(own, engagement, rules)
  }

  prove follows_answers(verdict, engagement.answers, engagement.contracts)
}

proof fn own_warnings_are_sound(freelancer: Freelancer, as_of: Date, rules: Rules) {
  spec found = engagements.find(freelancer, as_of, rules.renewal_gap_days)
  spec own = assess_engagements(freelancer, found, rules)

  claim every one in own { one.warns_soundly(freelancer, as_of) }

  if own.last() is some(one) and one.ahead is some(warning) {
    latest = found[found.size - 1]
    prove one.ahead == warnings.find(latest, one.verdict, freelancer.contracts, rules)
    prove one.verdict.band == rules.band(verdicts.counted(one.verdict.findings))

    // A contracted day up to `as_of` is in an engagement, so it can't come after the latest.
    day = warning.continuity_on.day_number()
    prove not freelancer.is_engaged_on(day, as_of)
    prove not freelancer.is_contracted_on(day, as_of)
    prove as_of < warning.continuity_on
  }
}
