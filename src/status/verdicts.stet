// Applies the lawyer's rules to one engagement.
pub module

part contradictions, proofs/contradictions, proofs/verdicts

import json { Json }
import ./changes { Change }
import ./engagements { Engagement }
import ./factors { Factor }
import ./findings { Basis, Comparison, Finding, Leaning, Practice }
import ./records { Contract }
import ./rules { Band, Rules, Test, more_factors_never_help }
import ./stretches { Stretch, open_factors }

pub data Verdict {
  // Factors that are unknown count toward employment here.
  band: Band,
  // They don't here, but one that a contract admits still does.
  band_without_unknowns: Band,
  practice: Practice,  // the whole engagement's
  stretch: Stretch? = none,
  // There's one for each factor, in the order of `Factor.all`.
  findings: List<Finding>,
  tests: List<TestResult>,
  contradictions: List<Contradiction>,
  changes: List<Change>,
}

// The score counts conditions for a checklist, and points for a scorecard.
pub data TestResult { name: Text, band: Band, score: Int, out_of: Int }

pub type Contradiction = term(ContradictedTerm) | no_contract(UncontractedWork)

pub data ContradictedTerm {
  factor: Factor,
  contracts: List<Text>,
  in_practice: Bool,
  // Whether that's the stretch's practice, and not the whole's. It's none if there's no stretch.
  is_recent: Bool? = none,
}

pub data UncontractedWork { days: Int }

pub Contradiction is Json { tag = :member("kind") }

// Whether the band is higher than the whole engagement would get alone.
pub fn Verdict.has_drifted(self) -> Bool {
  @stretch is some(recent) and @band.severity > recent.whole_band.severity
}

pub fn judge(engagement: Engagement, rules: Rules) -> Verdict {
  claim result.practice == Practice.of(engagement, rules)
  claim result.stretch == Stretch.of(engagement, result.practice, rules)

  // A factor is left out of the tests only if practice shows that it didn't hold.
  claim result.band == rules.band(counted(result.findings))
  claim every factor: Factor {
    counted(result.findings).has(factor)
      == not is_ruled_out(factor, result.practice, result.stretch, rules)
  }

  // The tests' results and the changes start from those same factors.
  claim result.tests == rules.tests.map(test => run(test, counted(result.findings)))
  claim result.changes == changes.find(rules, counted(result.findings))

  // No contract term overrides practice, or stands in for it as evidence of independence.
  claim result.findings.map(finding => finding.factor) == Factor.all
  claim every finding in result.findings {
    in_whole = result.practice.shows(finding.factor, rules)
    in_stretch = result.stretch?.practice.shows(finding.factor, rules)
    follows_practice(finding, in_whole, in_stretch, result.stretch, engagement.contracts)
  }

  // The second band leaves out just the unknown factors, and is never the more serious of the two.
  claim result.band_without_unknowns == rules.band(
    Factor.all.filter(factor => result.findings.get(Int(factor))?.points_to == :employment)
  )
  claim result.band_without_unknowns.severity <= result.band.severity

  // Where there's a stretch, a factor shows independence only if both it and the whole show that.
  claim every finding in result.findings {
    in_whole = result.practice.shows(finding.factor, rules)
    in_stretch = result.stretch?.practice.shows(finding.factor, rules)
    (finding.points_to == :independence)
      == (in_whole == false and (result.stretch is none or in_stretch == false))
  }

  claim every finding in result.findings {
    lists_contradicted(finding, engagement.contracts, result.stretch)
  }

  // Each term that practice contradicts is reported, in whichever renewal it stands.
  claim every finding in result.findings {
    is_reported(finding, engagement.contracts, result.stretch, result.contradictions)
  }

  // So is any work outside the contracts, and nothing else.
  claim if engagement.engaged_days > engagement.contracted_days {
    any one in result.contradictions { one is :no_contract(_) }
  }

  claim every one in result.contradictions {
    match one {
      :no_contract(work) =>
        work.days > 0 and work.days == engagement.engaged_days - engagement.contracted_days
      :term(term) => any finding in result.findings {
        is_real(term, finding, engagement.contracts, result.stretch)
      }
    }
  }

  practice = Practice.of(engagement, rules)
  stretch = Stretch.of(engagement, practice, rules)
  decisions = decide_all(practice, stretch, engagement.contracts, rules)
  found = decisions.map(decision => decision.finding)
  against = factors_against(found)
  established = Factor.all.filter(factor => found[Int(factor)].points_to == :employment)
  proof more_factors_never_help(rules, established, against)
  reported = contradictions(engagement, decisions)
  proof right_terms_are_reported(engagement, decisions, stretch)
  Verdict {
    band: rules.band(against),
    band_without_unknowns: rules.band(established),
    practice,
    stretch,
    tests: rules.tests.map(test => run(test, against)),
    contradictions: reported,
    findings: found,
    changes: changes.find(rules, against),
  }
}

// Returns the factors that count toward employment, given all of a verdict's findings.
pub fn factors_against(found: [Finding]) -> List<Factor> {
  claim result == counted(found)

  Factor.all.filter(factor => found[Int(factor)].points_to != :independence)
}

// A finding, and the terms that its `contradicted_contracts` are taken from.
data Decision { finding: Finding, contradicted: List<ContradictedTerm> }

fn decide_all(
  whole: Practice,
  stretch: Stretch?,
  contracts: [Contract],
  rules: Rules,
) -> List<Decision> {
  // These repeat `decide`'s claims for the whole list. Without them, `judge`'s proof runs too long.
  claim result.size == Factor.all.size
  claim result.map(one => one.finding.factor) == Factor.all
  claim every one in result {
    in_stretch = stretch?.practice.shows(one.finding.factor, rules)
    follows_practice(
      one.finding,
      whole.shows(one.finding.factor, rules),
      in_stretch,
      stretch,
      contracts,
    )
  }

  claim every one in result {
    (one.finding.points_to == :independence)
      == is_ruled_out(one.finding.factor, whole, stretch, rules)
  }

  claim every one in result { lists_contradicted(one.finding, contracts, stretch) }
  claim every one in result { has_right_terms(one, contracts, stretch) }
  claim every factor: Factor { result[Int(factor)].finding.factor == factor }

  Factor.all.map(factor => decide(factor, whole, stretch, contracts, rules))
}

// Where the stretch decides a factor, its own contracts are compared with its practice, and the
// earlier ones with the whole's. Otherwise all of them are compared with the whole's.
fn decide(
  factor: Factor,
  whole: Practice,
  stretch: Stretch?,
  contracts: [Contract],
  rules: Rules,
) -> Decision {
  claim result.finding.factor == factor
  claim follows_practice(
    result.finding,
    whole.shows(factor, rules),
    stretch?.practice.shows(factor, rules),
    stretch,
    contracts,
  )
  claim (result.finding.points_to == :independence) == is_ruled_out(factor, whole, stretch, rules)
  claim has_right_terms(result, contracts, stretch)
  claim lists_contradicted(result.finding, contracts, stretch)

  in_whole = whole.shows(factor, rules)
  comparison = stretch.map(recent => recent.compare(factor, in_whole, rules))
  if stretch is some(recent) and comparison is some(both) and both.basis != :whole {
    (earlier, own) = (recent.earlier_contracts(contracts), recent.own_contracts(contracts))
    terms = contradicted_terms(factor, in_whole, earlier, is_recent: false)
      + contradicted_terms(factor, both.in_stretch, own, is_recent: true)
    decision = Decision.of(factor, both.in_stretch, own, comparison, terms)
    proof group_terms_are_right(decision.finding, contracts, stretch, earlier, in_whole, false)
    proof group_terms_are_right(decision.finding, contracts, stretch, own, both.in_stretch, true)
    prove has_right_terms(decision, contracts, stretch)
    proof right_terms_give_the_ids(decision, contracts, stretch)
    return decision
  }

  terms = contradicted_terms(factor, in_whole, contracts, is_recent: stretch.map(_ => false))
  decision = Decision.of(factor, in_whole, contracts, comparison, terms)
  prove has_right_terms(decision, contracts, stretch)
  proof right_terms_give_the_ids(decision, contracts, stretch)
  decision
}

// `contracts` are those that are compared with the deciding practice.
fn Decision.of(
  factor: Factor,
  in_practice: Bool?,
  contracts: [Contract],
  comparison: Comparison?,
  take contradicted: List<ContradictedTerm>,
) -> Decision {
  finding = Finding {
    factor,
    points_to: findings.leaning(factor, in_practice, contracts),
    in_practice,
    contradicted_contracts: contradicted.flat_map(term => term.contracts),
    comparison,
  }

  Decision { finding, contradicted }
}

// The practice that decides the factor stands. If it shows nothing, one of the contracts that are
// compared with it is enough to admit the factor.
spec fn follows_practice(
  finding: Finding,
  in_whole: Bool?,
  in_stretch: Bool?,
  stretch: Stretch?,
  contracts: [Contract],
) -> Bool {
  opaque
  basis: Basis = match in_stretch {
    some(held) => if held and in_whole != true { :recent_practice } else { :whole }
    none => if stretch is not none and in_whole == false { :stale_evidence } else { :whole }
  }

  shown = if basis == :whole { in_whole } else { in_stretch }
  is_admitted = any contract in contracts {
    contract.terms.say(finding.factor) == true and (basis == :whole or ran_in(contract, stretch))
  }

  leaning: Leaning = match shown {
    some(held) => if held { :employment } else { :independence }
    none => if is_admitted { :employment } else { :unknown }
  }

  finding.points_to == leaning
    and finding.in_practice == shown
    and finding.comparison == stretch.map(_ => Comparison { in_whole, in_stretch, basis })
}

// Each of an engagement's contracts has begun by the stretch's last day.
spec fn ran_in(contract: Contract, stretch: Stretch?) -> Bool {
  stretch is some(recent) and if contract.to is some(to) { recent.from <= to }
}

// It takes both the whole and any stretch to rule a factor out.
pub spec fn is_ruled_out(factor: Factor, whole: Practice, stretch: Stretch?, rules: Rules) -> Bool {
  not open_factors(whole, rules).has(factor)
    and if stretch is some(recent) { not open_factors(recent.practice, rules).has(factor) }
}

// The factors that count toward employment.
pub spec fn counted(found: [Finding]) -> [Factor] {
  claim result.size <= Factor.all.size
  claim every factor: Factor {
    result.has(factor) == (found.get(Int(factor))?.points_to != :independence)
  }

  Factor.all.filter(factor => found.get(Int(factor))?.points_to != :independence)
}

// `truth` is what really held, which may be any factors that the evidence doesn't rule out.
pub proof fn silence_never_helps(engagement: Engagement, rules: Rules, truth: [Factor]) {
  spec verdict = judge(engagement, rules)

  require judge(engagement, rules) returns _
  require every factor in truth {
    not is_ruled_out(factor, verdict.practice, verdict.stretch, rules)
  }

  claim rules.band(truth).severity <= verdict.band.severity

  more_factors_never_help(rules, truth, counted(verdict.findings))
}

pub proof fn no_band_is_below_either_alone(engagement: Engagement, rules: Rules) {
  spec verdict = judge(engagement, rules)

  claim if verdict.stretch is some(recent) {
    verdict.band.severity >= max(recent.whole_band.severity, recent.stretch_band.severity)
  }

  against = counted(verdict.findings)
  if verdict.stretch is some(recent) {
    more_factors_never_help(rules, open_factors(verdict.practice, rules), against)
    more_factors_never_help(rules, open_factors(recent.practice, rules), against)
  }
}

// Asking for recent practice can't clear anyone, and the whole alone gets the band that it would
// have had without asking.
pub proof fn recent_days_never_lower_a_band(engagement: Engagement, rules: Rules) {
  spec verdict = judge(engagement, rules)
  spec without = judge(engagement, Rules { ..rules, recent_days: none })

  claim without.band == (verdict.stretch?.whole_band else verdict.band)
  claim without.band.severity <= verdict.band.severity

  the_whole_decides_alone(engagement, Rules { ..rules, recent_days: none })

  // Nothing that the whole's practice shows depends on `recent_days`.
  the_whole_ignores_recent_days(verdict.practice, rules)
  if verdict.stretch is none { the_whole_decides_alone(engagement, rules) }
  no_band_is_below_either_alone(engagement, rules)
}

// `changed` is any engagement whose practice rules out what today's does, and the change's factors.
pub proof fn a_change_gives_its_band(
  today: Engagement,
  changed: Engagement,
  rules: Rules,
  change: Change,
) {
  spec before = judge(today, rules)
  spec after = judge(changed, rules)
  spec against = counted(before.findings)
  spec left = counted(after.findings)

  require before.changes.has(change)
  require every factor: Factor {
    left.has(factor) == (against.has(factor) and not change.factors.has(factor))
  }

  claim after.band == change.band

  changes.keeps_its_promise(rules, against, change, left)
}

pub proof fn a_way_to_contractor_is_offered(engagement: Engagement, rules: Rules) {
  require judge(engagement, rules).band != :contractor
  claim any change in judge(engagement, rules).changes { change.band == :contractor }

  // Naming the search that the changes came from saves the prover a long search of its own.
  offered = changes.find(rules, counted(judge(engagement, rules).findings))
  prove any change in offered { change.band == :contractor }
}

fn run(test: Test, against: [Factor]) -> TestResult {
  claim result.band == test.band(against)
  claim 0 <= result.score <= result.out_of

  // The score that's shown explains the band.
  claim match test {
    :all(list) =>
      result.name == list.name and (result.score == result.out_of) == (result.band != :contractor)
    :weighted(card) => result.name == card.name and result.score == card.weights.score(against)
  }

  band = test.band(against)
  match test {
    :all(list) => TestResult {
      name: list.name,
      band,
      score: list.conditions.count(condition => against.has(condition)),
      out_of: list.conditions.size,
    }
    :weighted(card) => TestResult {
      name: card.name,
      band,
      score: card.weights.score(against),
      out_of: card.weights.score(Factor.all),
    }
  }
}
