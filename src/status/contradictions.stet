// Lists where the contracts and the practice disagree.
part of verdicts

fn contradictions(
  engagement: Engagement,
  found: [Finding],
  stretch: Stretch?,
) -> List<Contradiction> {
  claim if engagement.engaged_days > engagement.contracted_days {
    any one in result { one is :no_contract(_) }
  }

  claim every finding in found { is_reported(finding, engagement.contracts, stretch, result) }

  claim every one in result {
    match one {
      :no_contract(work) =>
        work.days > 0 and work.days == engagement.engaged_days - engagement.contracted_days
      :term(term) => any finding in found { is_real(term, finding, engagement.contracts, stretch) }
    }
  }

  var all = List<Contradiction>()
  days = engagement.engaged_days - engagement.contracted_days
  if days > 0 { all.push(:no_contract(UncontractedWork { days })) }

  for finding in found {
    terms = contradicted_terms(finding, engagement.contracts, stretch)
    all.append(terms.map(term => Contradiction.term(term)))
  }

  all
}

fn contradicted_terms(
  finding: Finding,
  contracts: [Contract],
  stretch: Stretch?,
) -> List<ContradictedTerm> {
  claim every term in result { is_real(term, finding, contracts, stretch) }
  claim every contract in contracts {
    if contradicts(contract, finding, stretch) {
      any term in result { names(term, contract, finding, stretch) }
    }
  }

  factor = finding.factor
  recent = stretch else return compare(factor, finding.in_practice, contracts, is_recent: none)
  if finding.comparison is some(both) and both.basis != :whole {
    compare(factor, both.in_whole, recent.earlier_contracts(contracts), is_recent: false)
      + compare(factor, both.in_stretch, recent.own_contracts(contracts), is_recent: true)
  } else {
    compare(factor, finding.in_practice, contracts, is_recent: false)
  }
}

// Returns one contradiction that names all the contracts which say the opposite, if any do.
fn compare(
  factor: Factor,
  shown: Bool?,
  contracts: [Contract],
  is_recent: Bool?,
) -> List<ContradictedTerm> {
  claim every term in result {
    term.factor == factor
      and shown == term.in_practice
      and term.is_recent == is_recent
      and not term.contracts.is_empty()
      and every id in term.contracts {
        any contract in contracts {
          contract.id == id and contract.terms.say(factor) == (not term.in_practice)
        }
      }
  }

  claim every contract in contracts {
    if shown is some(held) and contract.terms.say(factor) == (not held) {
      any term in result { term.contracts.has(contract.id) }
    }
  }

  in_practice = shown else return []
  ids = findings.decide(factor, in_practice, contracts).contradicted_contracts
  if ids.is_empty() { return [] }
  [ContradictedTerm { factor, contracts: ids, in_practice, is_recent }]
}

// A term is compared with the stretch's practice if the stretch decides its factor, and the
// contract ran in it. Any other is compared with the whole's.
spec fn is_recent_term(contract: Contract, finding: Finding, stretch: Stretch?) -> Bool {
  finding.comparison is some(both) and both.basis != :whole and ran_in(contract, stretch)
}

spec fn contradicts(contract: Contract, finding: Finding, stretch: Stretch?) -> Bool {
  opaque
  shown = if finding.comparison is some(both) and both.basis != :whole and stretch is not none {
    if ran_in(contract, stretch) { both.in_stretch } else { both.in_whole }
  } else {
    finding.in_practice
  }

  shown is some(held) and contract.terms.say(finding.factor) == (not held)
}

// `term` lists the contract, and says rightly which way it's contradicted, and by which practice.
spec fn names(
  term: ContradictedTerm,
  contract: Contract,
  finding: Finding,
  stretch: Stretch?,
) -> Bool {
  opaque
  term.factor == finding.factor
    and term.contracts.has(contract.id)
    and contract.terms.say(term.factor) == (not term.in_practice)
    and term.is_recent == stretch.map(_ => is_recent_term(contract, finding, stretch))
}

spec fn is_reported(
  finding: Finding,
  contracts: [Contract],
  stretch: Stretch?,
  listed: [Contradiction],
) -> Bool {
  opaque
  every contract in contracts {
    if contradicts(contract, finding, stretch) {
      any one in listed {
        one is :term(term) and names(term, contract, finding, stretch)
      }
    }
  }
}

spec fn is_real(
  term: ContradictedTerm,
  finding: Finding,
  contracts: [Contract],
  stretch: Stretch?,
) -> Bool {
  opaque
  not term.contracts.is_empty() and every id in term.contracts {
    any contract in contracts {
      contract.id == id
        and contradicts(contract, finding, stretch)
        and names(term, contract, finding, stretch)
    }
  }
}

// The finding names each contract whose term is contradicted, and no other.
spec fn lists_contradicted(finding: Finding, contracts: [Contract], stretch: Stretch?) -> Bool {
  opaque
  has_each = every contract in contracts {
    if contradicts(contract, finding, stretch) { finding.contradicted_contracts.has(contract.id) }
  }

  has_each and every id in finding.contradicted_contracts {
    any contract in contracts {
      contract.id == id and contradicts(contract, finding, stretch)
    }
  }
}

// This holds in whichever renewal the term stands.
pub proof fn contradicted_terms_are_reported(
  engagement: Engagement,
  rules: Rules,
  contract: Contract,
  finding: Finding,
) {
  require engagement.contracts.has(contract)
  claim if judge(engagement, rules) returns verdict
      and verdict.findings.has(finding)
      and contradicts(contract, finding, verdict.stretch) {
    any one in verdict.contradictions {
      one is :term(term) and names(term, contract, finding, verdict.stretch)
    }
  }

  if judge(engagement, rules) returns verdict {
    prove verdict.contradictions == contradictions(engagement, verdict.findings, verdict.stretch)
    prove every one in verdict.findings {
      is_reported(one, engagement.contracts, verdict.stretch, verdict.contradictions)
    }

    if verdict.findings.has(finding) {
      prove is_reported(finding, engagement.contracts, verdict.stretch, verdict.contradictions)
    }
  }
}

pub proof fn uncontracted_work_is_reported(engagement: Engagement, rules: Rules) {
  require engagement.engaged_days > engagement.contracted_days
  claim if judge(engagement, rules) returns verdict {
    any one in verdict.contradictions { one is :no_contract(_) }
  }
}

pub proof fn reported_contradictions_are_real(
  engagement: Engagement,
  rules: Rules,
  reported: Contradiction,
) {
  spec verdict = judge(engagement, rules)

  require verdict.contradictions.has(reported)

  claim if reported is :no_contract(work) {
    work.days > 0 and work.days == engagement.engaged_days - engagement.contracted_days
  }

  claim if reported is :term(term) {
    any finding in verdict.findings {
      is_real(term, finding, engagement.contracts, verdict.stretch)
    }
  }
}
