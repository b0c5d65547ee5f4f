// Applies the lawyer's rules to one engagement.
pub module

import json { Json }
import ./changes { Change }
import ./engagements { Engagement }
import ./factors { Factor }
import ./findings { Finding, Practice }
import ./rules { Band, Rules, Test, more_factors_never_help }

pub data Verdict {
  // Factors that are unknown count toward employment here.
  band: Band,
  // This is lower than `band` if the missing evidence could make a difference.
  band_without_unknowns: Band,
  practice: Practice,
  // There's one for each factor, in the order of `Factor.all`.
  findings: List<Finding>,
  tests: List<TestResult>,
  contradictions: List<Contradiction>,
  changes: List<Change>,
}

// The score counts conditions for a checklist, and points for a scorecard.
pub data TestResult { name: Text, band: Band, score: Int, out_of: Int }

pub type Contradiction = term(ContradictedTerm) | no_contract(UncontractedWork)
pub data ContradictedTerm { factor: Factor, contracts: List<Text>, in_practice: Bool }
pub data UncontractedWork { days: Int }

pub Contradiction is Json { tag = :member("kind") }

pub fn judge(engagement: Engagement, rules: Rules) -> Verdict {
  claim result.practice == Practice.of(engagement, rules)

  // A factor is left out of the tests only if practice shows that it didn't hold.
  claim result.band
    == rules.band(Factor.all.filter(factor => result.practice.shows(factor, rules) != false))

  // No contract term overrides practice, or stands in for it as evidence of independence.
  claim result.findings.map(finding => finding.factor) == Factor.all
  claim every finding in result.findings {
    match result.practice.shows(finding.factor, rules) {
      some(held) => finding.points_to == if held { :employment } else { :independence }
      none => finding.points_to != :independence
    }
  }

  practice = Practice.of(engagement, rules)
  found = Factor.all.map(
    factor => findings.decide(factor, practice.shows(factor, rules), engagement.contracts)
  )
  against = Factor.all.filter(factor => found[Int(factor)].points_to != :independence)
  established = Factor.all.filter(factor => found[Int(factor)].points_to == :employment)
  Verdict {
    band: rules.band(against),
    band_without_unknowns: rules.band(established),
    practice,
    tests: rules.tests.map(test => run(test, against)),
    contradictions: contradictions(engagement, found),
    findings: found,
    changes: changes.find(rules, against),
  }
}

// `truth` is what really held, which may be any factors that the evidence doesn't rule out.
pub proof fn silence_never_helps(engagement: Engagement, rules: Rules, truth: [Factor]) {
  require every factor in truth { Practice.of(engagement, rules).shows(factor, rules) != false }
  claim rules.band(truth).severity <= judge(engagement, rules).band.severity

  practice = Practice.of(engagement, rules)
  against = Factor.all.filter(factor => practice.shows(factor, rules) != false)
  prove every factor in truth { Factor.all[Int(factor)] == factor and against.has(factor) }
  more_factors_never_help(rules, truth, against)
}

fn run(test: Test, against: [Factor]) -> TestResult {
  band = test.band(against)
  match test {
    :all(list) => TestResult {
      name: list.name,
      band,
      score: list.conditions.count(condition => against.has(condition)),
      out_of: list.conditions.size,
    }
    :weighted(card) => TestResult {
      name: card.name,
      band,
      score: card.weights.score(against),
      out_of: card.weights.score(Factor.all),
    }
  }
}

fn contradictions(engagement: Engagement, found: [Finding]) -> List<Contradiction> {
  var all = List<Contradiction>()
  days = engagement.engaged_days - engagement.contracted_days
  if days > 0 { all.push(:no_contract(UncontractedWork { days })) }

  for finding in found {
    contracts = finding.contradicted_contracts
    if finding.in_practice is some(in_practice) and not contracts.is_empty() {
      all.push(:term(ContradictedTerm { factor: finding.factor, contracts, in_practice }))
    }
  }

  all
}
