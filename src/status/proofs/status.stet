// Why a freelancer's answers reach the findings of the right assessment.
part of status

proof fn own_answers_are_heeded(
  assessed: Assessment,
  freelancer: Freelancer,
  engagement: Engagement,
  rules: Rules,
) {
  require engagement.has_own_records(freelancer) and assessed.freelancer == freelancer.id
  require assessed.from.day_number() == engagement.span.first
  require assessed.to.day_number() == engagement.span.last
  require verdicts.judge(engagement, rules) returns _
  require assessed.verdict == verdicts.judge(engagement, rules)
  claim assessed.heeds_answers(freelancer)

  // The assessment's dates pick out the same records as the engagement's days did.
  filter_same(
    freelancer.answers,
    given => engagement.includes(given.about),
    given => assessed.includes(given.about),
  )
  prove engagement.answers == freelancer.answers.filter(given => assessed.includes(given.about))
  filter_same(
    freelancer.contracts,
    contract => engagement.includes(contract.from),
    contract => assessed.includes(contract.from),
  )
  prove engagement.contracts
    == freelancer.contracts.filter(contract => assessed.includes(contract.from))

  verdict = assessed.verdict
  prove every factor: Factor {
    in_stretch = verdict.stretch?.practice.shows(factor, rules)
    shows_independence(verdict, factor)
      == (verdict.practice.shows(factor, rules) == false
        and (verdict.stretch is none or in_stretch == false))
  } by {
    prove verdict.findings.map(finding => finding.factor)[Int(factor)] == factor
    prove verdict.findings[Int(factor)].factor == factor
  }

  if verdict.stretch is some(recent)
      and rules.recent_days is some(days)
      and engagement.last_days(days) is some(own) {
    prove recent.from == Date.from_day_number(own.span.first)
    prove own.answers == engagement.answers.filter(given => recent.from <= given.about)
    prove own.contracts
      == engagement.contracts.filter(contract => not contract.ended_before(recent.from))
    practice = Practice.of(own, rules)
    prove recent.practice.shows(:supervision, rules) == practice.shows(:supervision, rules)
    prove recent.practice.shows(:company_equipment, rules)
      == practice.shows(:company_equipment, rules)
    prove recent.practice.shows(:personal_service, rules)
      == practice.shows(:personal_service, rules)
  }

  prove follows_answers(verdict, engagement.answers, engagement.contracts)
}
