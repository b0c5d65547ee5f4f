// Why a freelancer's answers reach the findings of the right assessment.
part of status

proof fn own_answers_are_heeded(
  assessed: Assessment,
  freelancer: Freelancer,
  engagement: Engagement,
  rules: Rules,
) {
  require engagement.has_own_records(freelancer) and assessed.freelancer == freelancer.id
  require assessed.from.day_number() == engagement.span.first
  require assessed.to.day_number() == engagement.span.last
  require verdicts.judge(engagement, rules) returns _
  require assessed.verdict == verdicts.judge(engagement, rules)
  claim assessed.heeds_answers(freelancer)

  // The assessment's dates pick out the same records as the engagement's days did.
  filter_same(
    freelancer.answers,
    given => engagement.includes(given.about),
    given => assessed.includes(given.about),
  )
  prove engagement.answers == freelancer.answers.filter(given => assessed.includes(given.about))
  filter_same(
    freelancer.contracts,
    contract => engagement.includes(contract.from),
    contract => assessed.includes(contract.from),
  )
  prove engagement.contracts
    == freelancer.contracts.filter(contract => assessed.includes(contract.from))

  verdict = assessed.verdict
  prove every factor: Factor {
    shows_independence(verdict, factor) == (verdict.practice.shows(factor, rules) == false)
  } by {
    prove verdict.findings.map(finding => finding.factor)[Int(factor)] == factor
    prove verdict.findings[Int(factor)].factor == factor
  }

  prove follows_answers(verdict, engagement.answers, engagement.contracts)
}
