// Applies the lawyer's rules to one engagement.
pub module

import json { Json }
import ./changes { Change }
import ./engagements { Engagement }
import ./factors { Factor }
import ./findings { Finding, Practice }
import ./records { Contract }
import ./rules { Band, Rules, Test, more_factors_never_help }
import ./stretches { Stretch }

pub data Verdict {
  // Factors that are unknown count toward employment here.
  band: Band,
  // They don't here, but one that a contract admits still does.
  band_without_unknowns: Band,
  practice: Practice,  // the whole engagement's
  stretch: Stretch? = none,
  // There's one for each factor, in the order of `Factor.all`.
  findings: List<Finding>,
  tests: List<TestResult>,
  contradictions: List<Contradiction>,
  changes: List<Change>,
}

// The score counts conditions for a checklist, and points for a scorecard.
pub data TestResult { name: Text, band: Band, score: Int, out_of: Int }

pub type Contradiction = term(ContradictedTerm) | no_contract(UncontractedWork)

pub data ContradictedTerm {
  factor: Factor,
  contracts: List<Text>,
  in_practice: Bool,
  // Whether that's the stretch's practice, and not the whole's. It's none if there's no stretch.
  is_recent: Bool? = none,
}

pub data UncontractedWork { days: Int }

pub Contradiction is Json { tag = :member("kind") }

// Whether the band is higher than the whole engagement would get alone.
pub fn Verdict.has_drifted(self) -> Bool {
  @stretch is some(recent) and @band.severity > recent.whole_band.severity
}

pub fn judge(engagement: Engagement, rules: Rules) -> Verdict {
  claim result.practice == Practice.of(engagement, rules)
  claim result.stretch == Stretch.of(engagement, result.practice, rules)

  // A factor is left out of the tests only if practice shows that it didn't hold.
  claim result.band == rules.band(not_ruled_out(result.practice, result.stretch, rules))

  // The tests' results and the changes start from those same factors.
  claim result.tests
    == rules.tests.map(test => run(test, not_ruled_out(result.practice, result.stretch, rules)))
  claim result.changes == changes.find(rules, not_ruled_out(result.practice, result.stretch, rules))

  // No contract term overrides practice, or stands in for it as evidence of independence.
  claim result.findings.map(finding => finding.factor) == Factor.all
  claim every finding in result.findings {
    follows_practice(finding, result.practice, result.stretch, engagement.contracts, rules)
  }

  // The second band leaves out just the unknown factors, and is never the more serious of the two.
  claim result.band_without_unknowns == rules.band(
    Factor.all.filter(factor => result.findings.get(Int(factor))?.points_to == :employment)
  )
  claim result.band_without_unknowns.severity <= result.band.severity

  // The lemmas below say what these two mean for a user.
  claim every finding in result.findings {
    finding == decide(finding.factor, result.practice, result.stretch, engagement.contracts, rules)
  }

  claim result.contradictions == contradictions(engagement, result.practice, result.stretch, rules)

  practice = Practice.of(engagement, rules)
  stretch = Stretch.of(engagement, practice, rules)
  found = Factor.all.map(factor => decide(factor, practice, stretch, engagement.contracts, rules))
  against = Factor.all.filter(factor => found[Int(factor)].points_to != :independence)
  established = Factor.all.filter(factor => found[Int(factor)].points_to == :employment)
  prove against == not_ruled_out(practice, stretch, rules)
  proof more_factors_never_help(rules, established, against)
  Verdict {
    band: rules.band(against),
    band_without_unknowns: rules.band(established),
    practice,
    stretch,
    tests: rules.tests.map(test => run(test, against)),
    contradictions: contradictions(engagement, practice, stretch, rules),
    findings: found,
    changes: changes.find(rules, against),
  }
}

fn decide(
  factor: Factor,
  whole: Practice,
  stretch: Stretch?,
  contracts: [Contract],
  rules: Rules,
) -> Finding {
  claim result.factor == factor and follows_practice(result, whole, stretch, contracts, rules)

  in_whole = whole.shows(factor, rules)
  recent = stretch else return findings.decide(factor, in_whole, contracts)
  recent.decide(factor, in_whole, contracts, rules)
}

// The practice that decides the factor stands. If it shows nothing, one of the contracts that
// are compared with it is enough to admit the factor.
spec fn follows_practice(
  finding: Finding,
  whole: Practice,
  stretch: Stretch?,
  contracts: [Contract],
  rules: Rules,
) -> Bool {
  is_recent = stretch_decides(finding.factor, whole, stretch, rules)
  shown = practice_of(is_recent, finding.factor, whole, stretch, rules)
  is_admitted = any contract in contracts {
    contract.terms.say(finding.factor) == true and (not is_recent or ran_in(contract, stretch))
  }

  finding.in_practice == shown and match shown {
    some(held) => finding.points_to == if held { :employment } else { :independence }
    none => finding.points_to == if is_admitted { :employment } else { :unknown }
  }
}

spec fn stretch_decides(factor: Factor, whole: Practice, stretch: Stretch?, rules: Rules) -> Bool {
  recent = stretch else return false
  match recent.practice.shows(factor, rules) {
    some(held) => held and whole.shows(factor, rules) != true
    none => whole.shows(factor, rules) == false
  }
}

// What the stretch's practice shows if `is_recent`, and otherwise what the whole's does.
spec fn practice_of(
  is_recent: Bool,
  factor: Factor,
  whole: Practice,
  stretch: Stretch?,
  rules: Rules,
) -> Bool? {
  if is_recent and stretch is some(recent) {
    recent.practice.shows(factor, rules)
  } else {
    whole.shows(factor, rules)
  }
}

// Each of an engagement's contracts has begun by the stretch's last day.
spec fn ran_in(contract: Contract, stretch: Stretch?) -> Bool {
  stretch is some(recent) and if contract.to is some(to) { recent.from <= to }
}

// It takes both the whole and any stretch to rule a factor out.
pub spec fn is_ruled_out(factor: Factor, whole: Practice, stretch: Stretch?, rules: Rules) -> Bool {
  whole.shows(factor, rules) == false
    and if stretch is some(recent) { recent.practice.shows(factor, rules) == false }
}

pub spec fn not_ruled_out(whole: Practice, stretch: Stretch?, rules: Rules) -> [Factor] {
  claim result.size <= Factor.all.size
  claim every factor: Factor {
    result.has(factor) == not is_ruled_out(factor, whole, stretch, rules)
  }

  Factor.all.filter(factor => not is_ruled_out(factor, whole, stretch, rules))
}

// This holds in whichever renewal the term stands.
pub proof fn contradicted_terms_are_reported(
  engagement: Engagement,
  rules: Rules,
  contract: Contract,
  factor: Factor,
) {
  spec verdict = judge(engagement, rules)

  require engagement.contracts.has(contract)

  claim if contradicts(contract, factor, verdict.practice, verdict.stretch, rules) {
    any one in verdict.contradictions {
      one is :term(term)
        and term.factor == factor
        and term.contracts.has(contract.id)
        and reports(term, contract, verdict.practice, verdict.stretch, rules)
    }
  }
}

// A term is compared with the stretch's practice if the stretch decides its factor, and the
// contract ran in it. Any other is compared with the whole's.
spec fn contradicts(
  contract: Contract,
  factor: Factor,
  whole: Practice,
  stretch: Stretch?,
  rules: Rules,
) -> Bool {
  is_recent = stretch_decides(factor, whole, stretch, rules) and ran_in(contract, stretch)
  practice_of(is_recent, factor, whole, stretch, rules) is some(held)
    and contract.terms.say(factor) == (not held)
}

// The contract's term is contradicted in the way that `term` says, and by the practice that it
// says.
spec fn reports(
  term: ContradictedTerm,
  contract: Contract,
  whole: Practice,
  stretch: Stretch?,
  rules: Rules,
) -> Bool {
  is_recent = stretch_decides(term.factor, whole, stretch, rules) and ran_in(contract, stretch)
  contradicts(contract, term.factor, whole, stretch, rules)
    and contract.terms.say(term.factor) == (not term.in_practice)
    and if stretch is none { term.is_recent is none } else { term.is_recent == is_recent }
}

pub proof fn uncontracted_work_is_reported(engagement: Engagement, rules: Rules) {
  require engagement.engaged_days > engagement.contracted_days
  claim any one in judge(engagement, rules).contradictions { one is :no_contract(_) }
}

pub proof fn reported_contradictions_are_real(
  engagement: Engagement,
  rules: Rules,
  reported: Contradiction,
) {
  spec verdict = judge(engagement, rules)

  require verdict.contradictions.has(reported)

  claim if reported is :no_contract(work) {
    work.days > 0 and work.days == engagement.engaged_days - engagement.contracted_days
  }

  claim if reported is :term(term) {
    is_real(term, engagement.contracts, verdict.practice, verdict.stretch, rules)
  }
}

spec fn is_real(
  term: ContradictedTerm,
  contracts: [Contract],
  whole: Practice,
  stretch: Stretch?,
  rules: Rules,
) -> Bool {
  not term.contracts.is_empty() and every id in term.contracts {
    any contract in contracts {
      contract.id == id and reports(term, contract, whole, stretch, rules)
    }
  }
}

// `truth` is what really held, which may be any factors that the evidence doesn't rule out.
pub proof fn silence_never_helps(engagement: Engagement, rules: Rules, truth: [Factor]) {
  spec verdict = judge(engagement, rules)

  require every factor in truth {
    not is_ruled_out(factor, verdict.practice, verdict.stretch, rules)
  }

  claim rules.band(truth).severity <= verdict.band.severity

  more_factors_never_help(rules, truth, not_ruled_out(verdict.practice, verdict.stretch, rules))
}

// `changed` is any engagement whose practice rules out what today's does, and the change's factors.
pub proof fn a_change_gives_its_band(
  today: Engagement,
  changed: Engagement,
  rules: Rules,
  change: Change,
) {
  spec before = judge(today, rules)
  spec after = judge(changed, rules)
  spec against = not_ruled_out(before.practice, before.stretch, rules)
  spec left = not_ruled_out(after.practice, after.stretch, rules)

  require before.changes.has(change)
  require every factor: Factor {
    left.has(factor) == (against.has(factor) and not change.factors.has(factor))
  }

  claim after.band == change.band

  changes.keeps_its_promise(rules, against, change, left)
}

pub proof fn a_way_to_contractor_is_offered(engagement: Engagement, rules: Rules) {
  require judge(engagement, rules).band != :contractor
  claim any change in judge(engagement, rules).changes { change.band == :contractor }
}

fn run(test: Test, against: [Factor]) -> TestResult {
  claim result.band == test.band(against)
  claim 0 <= result.score <= result.out_of

  // The score that's shown explains the band.
  claim match test {
    :all(list) =>
      result.name == list.name and (result.score == result.out_of) == (result.band != :contractor)
    :weighted(card) => result.name == card.name and result.score == card.weights.score(against)
  }

  band = test.band(against)
  match test {
    :all(list) => TestResult {
      name: list.name,
      band,
      score: list.conditions.count(condition => against.has(condition)),
      out_of: list.conditions.size,
    }
    :weighted(card) => TestResult {
      name: card.name,
      band,
      score: card.weights.score(against),
      out_of: card.weights.score(Factor.all),
    }
  }
}

fn contradictions(
  engagement: Engagement,
  whole: Practice,
  stretch: Stretch?,
  rules: Rules,
) -> List<Contradiction> {
  var all = List<Contradiction>()
  days = engagement.engaged_days - engagement.contracted_days
  if days > 0 { all.push(:no_contract(UncontractedWork { days })) }

  for factor in Factor.all {
    for term in contradicted_terms(factor, whole, stretch, engagement.contracts, rules) {
      all.push(:term(term))
    }
  }

  all
}

// Where the stretch decides, the contracts that ended before it are still compared with the whole.
fn contradicted_terms(
  factor: Factor,
  whole: Practice,
  stretch: Stretch?,
  contracts: [Contract],
  rules: Rules,
) -> List<ContradictedTerm> {
  in_whole = whole.shows(factor, rules)
  recent = stretch else return compare(factor, in_whole, contracts, is_recent: none)
  in_stretch = recent.practice.shows(factor, rules)
  if stretches.basis_of(in_whole, in_stretch) == :whole {
    return compare(factor, in_whole, contracts, is_recent: false)
  }

  compare(factor, in_whole, recent.earlier_contracts(contracts), is_recent: false)
    + compare(factor, in_stretch, recent.own_contracts(contracts), is_recent: true)
}

// Returns one contradiction that names all the contracts which say the opposite, if any do.
fn compare(
  factor: Factor,
  shown: Bool?,
  contracts: [Contract],
  is_recent: Bool?,
) -> List<ContradictedTerm> {
  in_practice = shown else return []
  ids = findings.decide(factor, in_practice, contracts).contradicted_contracts
  if ids.is_empty() { return [] }
  [ContradictedTerm { factor, contracts: ids, in_practice, is_recent }]
}
