// The terms that the claims in status.stet use.
part of status

spec fn are_distinct(freelancers: [Freelancer]) -> Bool {
  every j in 0..freelancers.size {
    every i in 0..j { ids.key(freelancers[i].id) != ids.key(freelancers[j].id) }
  }
}

spec fn Assessment.includes(self, date: Date) -> Bool {
  @from.day_number() <= date.day_number() <= @to.day_number()
}

spec fn covers_answers(assessments: [Assessment], freelancer: Freelancer) -> Bool {
  every given in freelancer.answers {
    any one in assessments {
      one.freelancer == freelancer.id and one.includes(given.about)
    }
  }
}

spec fn Assessment.heeds_answers(self, freelancer: Freelancer) -> Bool {
  opaque
  answers = freelancer.answers.filter(given => @includes(given.about))
  contracts = freelancer.contracts.filter(contract => @includes(contract.from))
  @freelancer == freelancer.id and follows_answers(@verdict, answers, contracts)
}

spec fn follows_answers(verdict: Verdict, answers: [Answers], contracts: [Contract]) -> Bool {
  opaque
  follows_question(verdict, :supervision, answers, contracts, given => given.supervision)
    and follows_question(
      verdict,
      :company_equipment,
      answers,
      contracts,
      given => given.company_equipment,
    )
    and follows_question(
      verdict,
      :personal_service,
      answers,
      contracts,
      given => given.personal_service,
    )
}

spec fn follows_question(
  verdict: Verdict,
  factor: Factor,
  answers: [Answers],
  contracts: [Contract],
  question: fn(Answers) -> Bool?,
) -> Bool {
  is_still_denied = if verdict.stretch is some(recent) {
    is_denied(
      factor,
      answers.filter(given => recent.from <= given.about),
      contracts.filter(contract => not contract.ended_before(recent.from)),
      question,
    )
  } else {
    true
  }

  shows_independence(verdict, factor)
    == (is_denied(factor, answers, contracts, question) and is_still_denied)
}

spec fn shows_independence(verdict: Verdict, factor: Factor) -> Bool {
  any finding in verdict.findings {
    finding.factor == factor and finding.points_to == :independence
  }
}

spec fn is_denied(
  factor: Factor,
  answers: [Answers],
  contracts: [Contract],
  question: fn(Answers) -> Bool?,
) -> Bool {
  answers.any(
    given => question(given) == false
      and not findings.is_before_admission(given.about, contracts, factor)
  ) and not answers.any(given => question(given) == true)
}

spec fn Assessment.warns_soundly(self, freelancer: Freelancer, as_of: Date) -> Bool {
  opaque
  @freelancer == freelancer.id
    and if @ahead is some(warning) {
      as_of < warning.continuity_on
        and freelancer.contracts.any(contract => contract.runs_on(warning.continuity_on))
        and warning.band.severity >= @verdict.band.severity
    }
}
