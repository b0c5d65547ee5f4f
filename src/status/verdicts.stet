// Applies the lawyer's rules to one engagement.
pub module

import json { Json }
import ./changes { Change }
import ./engagements { Engagement }
import ./factors { Factor }
import ./findings { Finding, Practice }
import ./records { Contract }
import ./rules { Band, Rules, Test, more_factors_never_help }
import ./stretches { Stretch }

pub data Verdict {
  // Factors that are unknown count toward employment here.
  band: Band,
  // They don't here, but one that a contract admits still does.
  band_without_unknowns: Band,
  practice: Practice,  // the whole engagement's
  stretch: Stretch? = none,
  // There's one for each factor, in the order of `Factor.all`.
  findings: List<Finding>,
  tests: List<TestResult>,
  contradictions: List<Contradiction>,
  changes: List<Change>,
}

// The score counts conditions for a checklist, and points for a scorecard.
pub data TestResult { name: Text, band: Band, score: Int, out_of: Int }

pub type Contradiction = term(ContradictedTerm) | no_contract(UncontractedWork)
pub data ContradictedTerm { factor: Factor, contracts: List<Text>, in_practice: Bool }
pub data UncontractedWork { days: Int }

pub Contradiction is Json { tag = :member("kind") }

pub fn judge(engagement: Engagement, rules: Rules) -> Verdict {
  claim result.practice == Practice.of(engagement, rules)

  // A factor is left out of the tests only if practice shows that it didn't hold.
  claim result.band == rules.band(not_ruled_out(result.practice, rules))

  // The tests' results and the changes start from those same factors.
  claim result.tests == rules.tests.map(test => run(test, not_ruled_out(result.practice, rules)))
  claim result.changes == changes.find(rules, not_ruled_out(result.practice, rules))

  // No contract term overrides practice, or stands in for it as evidence of independence.
  claim result.findings.map(finding => finding.factor) == Factor.all
  claim every finding in result.findings {
    match result.practice.shows(finding.factor, rules) {
      some(held) => finding.points_to == if held { :employment } else { :independence }
      none => finding.points_to != :independence
    }
  }

  // The second band leaves out just the unknown factors, and is never the more serious of the two.
  claim result.band_without_unknowns == rules.band(
    Factor.all.filter(factor => result.findings.get(Int(factor))?.points_to == :employment)
  )
  claim result.band_without_unknowns.severity <= result.band.severity

  // The lemmas below say what these two mean for a user.
  claim every finding in result.findings {
    finding == findings.decide(
      finding.factor,
      result.practice.shows(finding.factor, rules),
      engagement.contracts,
    )
  }

  claim result.contradictions == contradictions(engagement, result.findings)

  practice = Practice.of(engagement, rules)
  found = Factor.all.map(
    factor => findings.decide(factor, practice.shows(factor, rules), engagement.contracts)
  )
  against = Factor.all.filter(factor => found[Int(factor)].points_to != :independence)
  established = Factor.all.filter(factor => found[Int(factor)].points_to == :employment)
  prove against == not_ruled_out(practice, rules)
  proof more_factors_never_help(rules, established, against)
  Verdict {
    band: rules.band(against),
    band_without_unknowns: rules.band(established),
    practice,
    stretch: Stretch.of(engagement, practice, rules),
    tests: rules.tests.map(test => run(test, against)),
    contradictions: contradictions(engagement, found),
    findings: found,
    changes: changes.find(rules, against),
  }
}

pub spec fn not_ruled_out(practice: Practice, rules: Rules) -> [Factor] {
  claim result.size <= Factor.all.size
  claim every factor: Factor {
    result.has(factor) == (practice.shows(factor, rules) != false)
  }

  Factor.all.filter(factor => practice.shows(factor, rules) != false)
}

// This holds in whichever renewal the term stands.
pub proof fn contradicted_terms_are_reported(
  engagement: Engagement,
  rules: Rules,
  contract: Contract,
  factor: Factor,
  held: Bool,
) {
  require engagement.contracts.has(contract) and contract.terms.say(factor) == (not held)
  require Practice.of(engagement, rules).shows(factor, rules) == held
  claim any one in judge(engagement, rules).contradictions {
    one is :term(term) and term.factor == factor and term.contracts.has(contract.id)
  }

  // The factor's finding is at its own position, and comes from the practice that's required above.
  found = judge(engagement, rules).findings
  prove found.map(finding => finding.factor)[Int(factor)] == factor
  finding = found[Int(factor)]
  prove finding == findings.decide(factor, held, engagement.contracts)
  prove finding.in_practice == held and finding.contradicted_contracts.has(contract.id)
  prove not finding.contradicted_contracts.is_empty()
  prove any one in judge(engagement, rules).contradictions {
    one is :term(term) and repeats(term, finding)
  }
}

pub proof fn uncontracted_work_is_reported(engagement: Engagement, rules: Rules) {
  require engagement.engaged_days > engagement.contracted_days
  claim any one in judge(engagement, rules).contradictions { one is :no_contract(_) }
}

pub proof fn reported_contradictions_are_real(
  engagement: Engagement,
  rules: Rules,
  reported: Contradiction,
) {
  require judge(engagement, rules).contradictions.has(reported)
  claim if reported is :no_contract(work) {
    work.days > 0 and work.days == engagement.engaged_days - engagement.contracted_days
  }

  claim if reported is :term(term) {
    Practice.of(engagement, rules).shows(term.factor, rules) == term.in_practice
      and not term.contracts.is_empty()
      and every id in term.contracts {
        any contract in engagement.contracts {
          contract.id == id and contract.terms.say(term.factor) == (not term.in_practice)
        }
      }
  }

  verdict = judge(engagement, rules)
  if reported is :term(term) {
    prove any finding in verdict.findings { repeats(term, finding) }
    if verdict.findings.first_where(finding => repeats(term, finding)) is some(source) {
      shown = verdict.practice.shows(term.factor, rules)
      prove source == findings.decide(term.factor, shown, engagement.contracts)
      prove shown == term.in_practice

      // Naming the list that the ids came from saves the prover a long search.
      prove term.contracts
        == engagement.contracts
          .filter(contract => contract.terms.say(term.factor) == (not term.in_practice))
          .map(contract => contract.id)
    }
  }
}

// `truth` is what really held, which may be any factors that the evidence doesn't rule out.
pub proof fn silence_never_helps(engagement: Engagement, rules: Rules, truth: [Factor]) {
  require every factor in truth { Practice.of(engagement, rules).shows(factor, rules) != false }
  claim rules.band(truth).severity <= judge(engagement, rules).band.severity

  more_factors_never_help(rules, truth, not_ruled_out(Practice.of(engagement, rules), rules))
}

// `changed` is any engagement whose practice rules out what today's does, and the change's factors.
pub proof fn a_change_gives_its_band(
  today: Engagement,
  changed: Engagement,
  rules: Rules,
  change: Change,
) {
  spec against = not_ruled_out(Practice.of(today, rules), rules)
  spec left = not_ruled_out(Practice.of(changed, rules), rules)

  require every factor: Factor {
    left.has(factor) == (against.has(factor) and not change.factors.has(factor))
  }

  claim if judge(today, rules) returns before and before.changes.has(change) {
    judge(changed, rules).band == change.band
  }

  if judge(today, rules) returns before and before.changes.has(change) {
    changes.keeps_its_promise(rules, against, change, left)
  }
}

pub proof fn a_way_to_contractor_is_offered(engagement: Engagement, rules: Rules) {
  require judge(engagement, rules).band != :contractor
  claim any change in judge(engagement, rules).changes { change.band == :contractor }
}

fn run(test: Test, against: [Factor]) -> TestResult {
  claim result.band == test.band(against)
  claim 0 <= result.score <= result.out_of

  // The score that's shown explains the band.
  claim match test {
    :all(list) =>
      result.name == list.name and (result.score == result.out_of) == (result.band != :contractor)
    :weighted(card) => result.name == card.name and result.score == card.weights.score(against)
  }

  band = test.band(against)
  match test {
    :all(list) => TestResult {
      name: list.name,
      band,
      score: list.conditions.count(condition => against.has(condition)),
      out_of: list.conditions.size,
    }
    :weighted(card) => TestResult {
      name: card.name,
      band,
      score: card.weights.score(against),
      out_of: card.weights.score(Factor.all),
    }
  }
}

fn contradictions(engagement: Engagement, found: [Finding]) -> List<Contradiction> {
  claim if engagement.engaged_days > engagement.contracted_days {
    any one in result { one is :no_contract(_) }
  }

  claim every finding in found {
    if finding.in_practice is not none and not finding.contradicted_contracts.is_empty() {
      any one in result { one is :term(term) and repeats(term, finding) }
    }
  }

  claim every one in result {
    match one {
      :no_contract(work) =>
        work.days > 0 and work.days == engagement.engaged_days - engagement.contracted_days
      :term(term) => any finding in found { repeats(term, finding) }
    }
  }

  var all = List<Contradiction>()
  days = engagement.engaged_days - engagement.contracted_days
  if days > 0 { all.push(:no_contract(UncontractedWork { days })) }

  for finding in found {
    contracts = finding.contradicted_contracts
    if finding.in_practice is some(in_practice) and not contracts.is_empty() {
      all.push(:term(ContradictedTerm { factor: finding.factor, contracts, in_practice }))
    }
  }

  all
}

spec fn repeats(term: ContradictedTerm, finding: Finding) -> Bool {
  term.factor == finding.factor
    and finding.in_practice == term.in_practice
    and term.contracts == finding.contradicted_contracts
    and not term.contracts.is_empty()
}
